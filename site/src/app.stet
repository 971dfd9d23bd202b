import widgets/toasts
import widgets/tooltips
import ./navigation
import ./state
import ./views/overview { Overview }
import ./views/pair_details { PairDetails }
import ./views/person_details { PersonDetails }
import ./views/summary { Summary }
import ./views/toolbar { Toolbar }

view Page() {
  <div class="app">
    <header class="top">
      <h1><img src="/icon.svg" alt="" width="26" height="26"/>"Beta Coverage Board"</h1>
      <Toolbar/>
    </header>
    <main>
      <Summary/>
      <Overview/>
    </main>
    <Overlay/>
    <toasts.ToastList/>
    <tooltips.Tooltips/>
  </div>
}

view Overlay() {
  overlay = navigation.overlay else return

  match overlay {
    :pair(pair) => <PairDetails key={pair} pair={pair}/>
    :person(id) => if state.board.roster.get(id) is some(person) {
      <PersonDetails key={id} person={person}/>
    }
  }
}
