import widgets/toasts
import widgets/tooltips
import ./views/overview { Overview }
import ./views/summary { Summary }
import ./views/toolbar { Toolbar }

view Page() {
  <div class="app">
    <header class="top">
      <h1><img src="/icon.svg" alt="" width="26" height="26"/>"Beta Coverage Board"</h1>
      <Toolbar/>
    </header>
    <main>
      <Summary/>
      <Overview/>
    </main>
    <toasts.ToastList/>
    <tooltips.Tooltips/>
  </div>
}
