import widgets/toasts
import widgets/tooltips
import ./navigation
import ./views/overview { Overview }
import ./views/pair_details { PairDetails }
import ./views/summary { Summary }
import ./views/toolbar { Toolbar }

view Page() {
  <div class="app">
    <header class="top">
      <h1><img src="/icon.svg" alt="" width="26" height="26"/>"Beta Coverage Board"</h1>
      <Toolbar/>
    </header>
    <main>
      <Summary/>
      <Overview/>
    </main>
    <Overlay/>
    <toasts.ToastList/>
    <tooltips.Tooltips/>
  </div>
}

view Overlay() {
  overlay = navigation.overlay else return

  match overlay {
    :pair(pair) => <PairDetails pair={pair}/>
  }
}
