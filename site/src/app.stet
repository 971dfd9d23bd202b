// The frame of the page, and which screen and dialog are in it.
import widgets/dialog
import widgets/shortcuts
import widgets/tabs
import widgets/toasts
import widgets/tooltips

import ./commands
import ./navigation { Screen }
import ./state
import ./views/gaps { Gaps }
import ./views/help { Help }
import ./views/importer { Importer }
import ./views/keeping { Keeping, SampleNotice, UnreadNotices }
import ./views/lanes { Lanes }
import ./views/overview { Overview }
import ./views/pair_details { PairDetails }
import ./views/people { People }
import ./views/person_details { PersonDetails }
import ./views/person_form { PersonForm }
import ./views/setup { Setup }
import ./views/summary { Summary }
import ./views/toolbar { Toolbar }

view Page() {
  var listener = shortcuts.Listener()

  <div
    class="app"
    on.keydown={if @listener.press(event, commands.all) is some(intent) { commands.run(intent) }}
  >
    <header class="top">
      <h1><img src="/icon.svg" alt="" width="26" height="26"/>"Beta Coverage Board"</h1>
      <tabs.Tabs
        id="screens"
        aria-label="Screens"
        items={Screen.all}
        selected={navigation.screen}
        on.select={navigation.show(value)}
      >
        view label(screen) { {screen.label} }
      </tabs.Tabs>
      <Toolbar/>
    </header>
    <UnreadNotices/>
    <SampleNotice/>
    <main>
      <Summary/>
      <tabs.Panel id="screens" class="screen">
        match navigation.screen {
          :coverage => <Overview/>
          :board => <Lanes/>
          :gaps => <Gaps/>
          :people => <People/>
          :setup => <Setup/>
        }
      </tabs.Panel>
    </main>
    <Overlay/>
    <dialog.ConfirmDialog/>
    <toasts.ToastList/>
    <tooltips.Tooltips/>
  </div>
}

view Overlay() {
  overlay = navigation.overlay else return

  match overlay {
    :adding => <PersonForm key="new" person={none}/>
    :editing(id) => if state.board.roster.get(id) is some(person) {
      <PersonForm key={id} person={person}/>
    }
    :importing => <Importer/>
    :keeping => <Keeping/>
    :help => <Help/>
    :pair(pair) => <PairDetails key={pair} pair={pair}/>
    :person(id) => if state.board.roster.get(id) is some(person) {
      <PersonDetails key={id} person={person}/>
    }
  }
}
