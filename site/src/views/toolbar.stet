// The buttons at the top of the page.
import icons { Icon }
import widgets/menus
import ../navigation
import ../state

pub view Toolbar() {
  <div class="tools">
    <button
      class="ghost icon"
      aria-label="Undo the last change"
      data-tip="Undo"
      disabled={not state.can_undo}
      on.click={state.undo()}
    >
      <Icon name={icons.undo_2}/>
    </button>
    <button
      class="ghost icon"
      aria-label="Redo"
      data-tip="Redo"
      disabled={not state.can_redo}
      on.click={state.redo()}
    >
      <Icon name={icons.redo_2}/>
    </button>
    <button aria-label="Add volunteer" on.click={navigation.open(:adding)}>
      <Icon name={icons.user_plus}/><span class="wide-only">"Add volunteer"</span>
    </button>
    <MoreMenu/>
  </div>
}

view MoreMenu() {
  <menus.Menu class="ghost icon" aria-label="More">
    view label() { <Icon name={icons.ellipsis_vertical}/> }
    <menus.MenuItem on.click={navigation.open(:importing)}>"Import volunteers"</menus.MenuItem>
    <menus.MenuItem on.click={navigation.open(:keeping)}>"Export and back up"</menus.MenuItem>
    <menus.MenuItem on.click={navigation.open(:help)}>"How it works"</menus.MenuItem>
  </menus.Menu>
}
