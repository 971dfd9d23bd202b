// The form that adds a volunteer, or changes one.
import email { Email }
import unicode
import ../navigation
import ../rules/catalog { Category, TraitId }
import ../rules/identity { find_twin }
import ../rules/roster { Profile, Volunteer }
import ../state
import ./parts { FormModal }

// `person` is the card as it was when the form opened.
fn problem_with(profile: Profile, person: Volunteer?) -> Text? {
  if person is some(opened) and state.board.roster.get(opened.id)?.profile != opened.profile {
    return "This card has changed since you opened it, and saving would undo that. Cancel, and edit it again."
  }

  if profile.name.is_empty() { return "Type a name first." }
  if not profile.email.is_empty() and Email.read(profile.email) is none {
    return "That isn't an email address."
  }

  twin = try find_twin(state.board.roster, profile, person?.id)
  "{twin.profile.name} is already on the board, under {twin.stage.label}. Two different people need different email addresses."
}

fn save(profile: Profile, person: Volunteer?) {
  now = Clock.now()
  if person?.id is some(id) {
    state.change("Saved {profile.name}.", it => it.update_volunteer(id, profile))
  } else {
    state.change("Added {profile.name} to Waiting.", it => it.add_volunteer(profile, :waiting, now))
  }
}

pub view PersonForm(person: Volunteer?) {
  var opened = person
  var draft = person?.profile else Profile { name: "" }
  var has_tried = false
  live profile = Profile {
    ..@draft,
    name: unicode.trim(@draft.name),
    email: unicode.trim(@draft.email),
  }

  fn submit() {
    @has_tried = true
    state.catch_up()
    if problem_with(@profile, @opened) is not none { return }
    save(@profile, @opened)
    navigation.close()
  }

  <FormModal title={if person is none { "Add a volunteer" } else { "Edit a volunteer" }}>
    <form on.submit={submit()}>
      <div class="fields">
        <label>"Name" <input autofocus autocomplete="off" value={edit @draft.name}/></label>
        <label>
          "Email" <input inputmode="email" autocomplete="off" value={edit @draft.email}/>
        </label>
        for category in state.board.catalog.categories {
          if category.allows_several {
            <TraitTicks category={category} chosen={edit @draft.traits}/>
          } else {
            <TraitField category={category} chosen={edit @draft.traits}/>
          }
        }
      </div>
      <label>"Note" <textarea value={edit @draft.note}></textarea></label>
      if @has_tried and problem_with(@profile, @opened) is some(problem) {
        <p class="danger" role="alert">{problem}</p>
      }
      <footer>
        <button class="primary">"Save"</button>
        <button type="button" on.click={navigation.close()}>"Cancel"</button>
      </footer>
    </form>
  </FormModal>
}

view TraitField(category: Category, edit chosen: List<TraitId>) {
  live traits = state.board.catalog.traits_in(category.id)
  live setup = state.board.catalog.settle(@chosen)
  live current: TraitId? = @traits.first_where(it => @setup.has(it.id))?.id

  fn choose(choice: TraitId?) {
    ids = @traits.map(it => it.id)
    @chosen.retain(id => not ids.has(id))
    if choice is some(id) { @chosen.push(id) }
  }

  <label>
    {category.name}
    <select value={@current} on.change={choose(value)}>
      <option value="">"Not given"</option>
      for it in @traits { <option value={it.id}>{it.name}</option> }
    </select>
  </label>
}

view TraitTicks(category: Category, edit chosen: List<TraitId>) {
  fn tick(id: TraitId, is_ticked: Bool) {
    @chosen.retain(other => other != id)
    if is_ticked { @chosen.push(id) }
  }

  <fieldset class="ticks">
    <legend>{category.name}</legend>
    for it in state.board.catalog.traits_in(category.id) {
      <label>
        <input type="checkbox" checked={@chosen.has(it.id)} on.change={tick(it.id, checked)}/>
        {it.name}
      </label>
    }
  </fieldset>
}
