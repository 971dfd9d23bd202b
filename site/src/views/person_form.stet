// The form that adds a volunteer, or changes one.
import email { Email }
import unicode
import ../navigation
import ../rules/catalog { Category, TraitId }
import ../rules/choices { Choices }
import ../rules/identity { find_twin }
import ../rules/roster { Profile, Volunteer }
import ../state
import ./parts { FormModal }

// `person` is the card as it was when the form opened, and `traits` are what its ids meant then.
fn problem_with(profile: Profile, person: Volunteer?, traits: Choices) -> Text? {
  if person is some(opened)
      and (state.board.roster.get(opened.id)?.profile != opened.profile
        or traits.ids_in(state.board.catalog) != opened.profile.traits) {
    return "This card has changed since you opened it, and saving would undo that. Cancel, and edit it again."
  }

  if profile.name.is_empty() { return "Type a name first." }
  if not profile.email.is_empty() and Email.read(profile.email) is none {
    return "That isn't an email address."
  }

  twin = try find_twin(state.board.roster, profile, person?.id)
  "{twin.profile.name} is already on the board, under {twin.stage.label}. Two different people need different email addresses."
}

fn save(profile: Profile, person: Volunteer?) {
  now = Clock.now()
  if person?.id is some(id) {
    state.change("Saved {profile.name}.", it => it.update_volunteer(id, profile))
  } else {
    state.change("Added {profile.name} to Waiting.", it => it.add_volunteer(profile, :waiting, now))
  }
}

pub view PersonForm(person: Volunteer?) {
  var opened = person
  var draft = person?.profile else Profile { name: "" }
  var opened_traits = Choices(state.board.catalog, @draft.traits)
  var chosen = @opened_traits
  var has_tried = false
  live profile = Profile {
    ..@draft,
    name: unicode.trim(@draft.name),
    email: unicode.trim(@draft.email),
    traits: @chosen.ids_in(state.board.catalog),
  }

  live dropped = @chosen.dropped_from(state.board.catalog)

  fn submit() {
    @has_tried = true
    seen = @dropped.size
    state.catch_up()

    // If another tab has only just taken a trait away, that's shown before anything is saved.
    if @dropped.size > seen { return }
    if problem_with(@profile, @opened, @opened_traits) is not none { return }
    save(@profile, @opened)
    navigation.close()
  }

  <FormModal title={if person is none { "Add a volunteer" } else { "Edit a volunteer" }}>
    <form on.submit={submit()}>
      <div class="fields">
        <label>"Name" <input autofocus autocomplete="off" value={edit @draft.name}/></label>
        <label>
          "Email" <input inputmode="email" autocomplete="off" value={edit @draft.email}/>
        </label>
        for category in state.board.catalog.categories {
          if category.allows_several {
            <TraitTicks category={category} chosen={edit @chosen}/>
          } else {
            <TraitField category={category} chosen={edit @chosen}/>
          }
        }
      </div>
      if not @dropped.is_empty() {
        <p class="danger" role="status">
          "The board's traits have changed, so this form has dropped {@dropped.join(", ")}."
        </p>
      }
      <label>"Note" <textarea value={edit @draft.note}></textarea></label>
      if @has_tried and problem_with(@profile, @opened, @opened_traits) is some(problem) {
        <p class="danger" role="alert">{problem}</p>
      }
      <footer>
        <button class="primary">"Save"</button>
        <button type="button" on.click={navigation.close()}>"Cancel"</button>
      </footer>
    </form>
  </FormModal>
}

fn rechosen(chosen: Choices, removed: [TraitId], added: TraitId?) -> Choices {
  var ids = chosen.ids_in(state.board.catalog).filter(id => not removed.has(id))
  if added is some(id) { ids.push(id) }
  Choices(state.board.catalog, ids)
}

view TraitField(category: Category, edit chosen: Choices) {
  live traits = state.board.catalog.traits_in(category.id)
  live setup = state.board.catalog.settle(@chosen.ids_in(state.board.catalog))
  live current: TraitId? = @traits.first_where(it => @setup.has(it.id))?.id

  <label>
    {category.name}
    <select
      value={@current}
      on.change={@chosen = rechosen(@chosen, @traits.map(it => it.id), value)}
    >
      <option value="">"Not given"</option>
      for it in @traits { <option value={it.id}>{it.name}</option> }
    </select>
  </label>
}

view TraitTicks(category: Category, edit chosen: Choices) {
  live ticked = @chosen.ids_in(state.board.catalog)

  fn tick(id: TraitId, is_ticked: Bool) {
    @chosen = rechosen(@chosen, [id], if is_ticked { id } else { none })
  }

  <fieldset class="ticks">
    <legend>{category.name}</legend>
    for it in state.board.catalog.traits_in(category.id) {
      <label>
        <input type="checkbox" checked={@ticked.has(it.id)} on.change={tick(it.id, checked)}/>
        {it.name}
      </label>
    }
  </fieldset>
}
