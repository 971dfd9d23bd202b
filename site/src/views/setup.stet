// The screen for the number of places, the traits, and the pairs that are impossible.
import ../rules/roster { Places }
import ../state
import ./category_editor { CategoryEditor, attempt }
import ./parts { PairChips }

pub view Setup() {
  <div class="setup">
    <div class="categories">
      for category in state.board.catalog.categories { <CategoryEditor category={category}/> }
      <NewCategory/>
      <p class="muted hint">
        "Type over a name to change it. To merge two traits, give one the other's name. An import still recognizes the earlier names."
      </p>
    </div>
    <div class="limits">
      <PlacesField/>
      <ImpossiblePairs/>
    </div>
  </div>
}

view NewCategory() {
  var typed = ""

  fn add() {
    name = Text(@typed.trim())
    if attempt("Added {name}.", it => { _ = it.add_category(name) }) { @typed = "" }
  }

  <form class="panel new" on.submit={add()}>
    <label>
      "New category"
      <input
        placeholder="Such as Shell or Processor"
        aria-label="New category"
        value={edit @typed}
      />
      <small>"Its traits are paired with those of every other category."</small>
    </label>
    <button disabled={@typed.is_blank()}>"Add the category"</button>
  </form>
}

view PlacesField() {
  fn set_places(places: Places) {
    state.change("Set the places to {places}.", it => it.set_places(places))
  }

  <section class="panel">
    <hgroup>
      <h2>"Places"</h2>
      <p>"How many testers can you support? Each active or invited person holds one place."</p>
    </hgroup>
    <input
      type="number"
      min="0"
      aria-label="Number of places"
      value={state.board.roster.places}
      on.change={set_places(value)}
    />
  </section>
}

view ImpossiblePairs() {
  <section class="panel" id="impossible">
    <hgroup>
      <h2>"Impossible combinations"</h2>
      <p>"These never appear as gaps. Mark one from its square on the map, or from Gaps."</p>
    </hgroup>
    if state.board.catalog.impossible.is_empty() {
      <p class="muted">"None is marked."</p>
    } else {
      <PairChips pairs={state.board.catalog.impossible}/>
    }
  </section>
}
