// The form that adds a volunteer, or changes one.
import email { Email }
import unicode
import ../navigation
import ../rules/catalog { Category, TraitId }
import ../rules/choices { Choices }
import ../rules/identity { find_twin }
import ../rules/roster { Profile, Volunteer, VolunteerId }
import ../state
import ./parts { FormModal }

// What's in the form's fields.
data Draft { name: Text, email: Text, note: Text, traits: Choices }

fn Draft.new(profile: Profile) -> Draft {
  traits = Choices(state.board.catalog, profile.traits)
  Draft { name: profile.name, email: profile.email, note: profile.note, traits }
}

fn Draft.profile(self) -> Profile {
  Profile { name: @name, email: @email, note: @note, traits: @traits.ids_in(state.board.catalog) }
}

// The names of the chosen traits that the board no longer has.
fn Draft.dropped(self) -> List<Text> { @traits.dropped_from(state.board.catalog) }

// Whether the card says something else than it did, even if it has the same ids for its traits.
fn has_changed(id: VolunteerId, opened: Draft) -> Bool {
  state.board.roster.get(id)?.profile != opened.profile() or not opened.dropped().is_empty()
}

// `card` is none for a new volunteer, and `opened` is what the form held when it opened.
fn problem_with(profile: Profile, card: VolunteerId?, opened: Draft) -> Text? {
  if card is some(id) and has_changed(id, opened) {
    return "This card has changed since you opened it, and saving would undo that. Cancel, and edit it again."
  }

  if profile.name.is_empty() { return "Type a name first." }
  if not profile.email.is_empty() and Email.read(profile.email) is none {
    return "That isn't an email address."
  }

  twin = try find_twin(state.board.roster, profile, card)
  "{twin.profile.name} is already on the board, under {twin.stage.label}. Two different people need different email addresses."
}

fn save(profile: Profile, card: VolunteerId?) {
  now = Clock.now()
  if card is some(id) {
    state.change("Saved {profile.name}.", it => it.update_volunteer(id, profile))
  } else {
    state.change("Added {profile.name} to Waiting.", it => it.add_volunteer(profile, :waiting, now))
  }
}

pub view PersonForm(person: Volunteer?) {
  var opened = Draft(person?.profile else Profile { name: "" })
  var draft = @opened
  var has_tried = false
  live dropped = @draft.dropped()
  live profile = Profile {
    ..@draft.profile(),
    name: unicode.trim(@draft.name),
    email: unicode.trim(@draft.email),
  }

  fn submit() {
    @has_tried = true
    seen = @dropped.size
    state.catch_up()

    // If another tab has only just taken a trait away, that's shown before anything is saved.
    if @dropped.size > seen { return }
    if problem_with(@profile, person?.id, @opened) is not none { return }
    save(@profile, person?.id)
    navigation.close()
  }

  <FormModal title={if person is none { "Add a volunteer" } else { "Edit a volunteer" }}>
    <form on.submit={submit()}>
      <div class="fields">
        <label>"Name" <input autofocus autocomplete="off" value={edit @draft.name}/></label>
        <label>
          "Email" <input inputmode="email" autocomplete="off" value={edit @draft.email}/>
        </label>
        for category in state.board.catalog.categories {
          if category.allows_several {
            <TraitTicks category={category} chosen={edit @draft.traits}/>
          } else {
            <TraitField category={category} chosen={edit @draft.traits}/>
          }
        }
      </div>
      if not @dropped.is_empty() {
        <p class="danger" role="status">
          "The board's traits have changed, so this form has dropped {@dropped.join(", ")}."
        </p>
      }
      <label>"Note" <textarea value={edit @draft.note}></textarea></label>
      if @has_tried and problem_with(@profile, person?.id, @opened) is some(problem) {
        <p class="danger" role="alert">{problem}</p>
      }
      <footer>
        <button class="primary">"Save"</button>
        <button type="button" on.click={navigation.close()}>"Cancel"</button>
      </footer>
    </form>
  </FormModal>
}

fn rechosen(chosen: Choices, removed: [TraitId], added: TraitId?) -> Choices {
  var ids = chosen.ids_in(state.board.catalog).filter(id => not removed.has(id))
  if added is some(id) { ids.push(id) }
  Choices(state.board.catalog, ids)
}

view TraitField(category: Category, edit chosen: Choices) {
  live traits = state.board.catalog.traits_in(category.id)
  live setup = state.board.catalog.settle(@chosen.ids_in(state.board.catalog))
  live current: TraitId? = @traits.first_where(it => @setup.has(it.id))?.id

  <label>
    {category.name}
    <select
      value={@current}
      on.change={@chosen = rechosen(@chosen, @traits.map(it => it.id), value)}
    >
      <option value="">"Not given"</option>
      for it in @traits { <option value={it.id}>{it.name}</option> }
    </select>
  </label>
}

view TraitTicks(category: Category, edit chosen: Choices) {
  live ticked = @chosen.ids_in(state.board.catalog)

  fn tick(id: TraitId, is_ticked: Bool) {
    @chosen = rechosen(@chosen, [id], if is_ticked { id } else { none })
  }

  <fieldset class="ticks">
    <legend>{category.name}</legend>
    for it in state.board.catalog.traits_in(category.id) {
      <label>
        <input type="checkbox" checked={@ticked.has(it.id)} on.change={tick(it.id, checked)}/>
        {it.name}
      </label>
    }
  </fieldset>
}
