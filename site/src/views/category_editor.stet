// The fields that change one category and its traits.
import icons { Icon }
import widgets/toasts
import ../rules/board { Board }
import ../rules/catalog { CatalogError, Category, Trait, describe_split }
import ../rules/choices { Choices }
import ../state

// Makes a change, or else says why it was refused and returns false.
pub fn attempt(news: Str, make_change: pure fn(edit Board) fails CatalogError) -> ignorable Bool {
  state.change(news, make_change) catch error {
    toasts.show(error.message, kind: :error)
    return false
  }

  true
}

pub view CategoryEditor(category: Category) {
  var typed = ""

  fn add() {
    (id, name) = (category.id, Text(@typed.trim()))
    if attempt("Added {name}.", it => { _ = it.add_trait(id, name) }) { @typed = "" }
  }

  fn rename(name: Str) {
    id = category.id
    attempt("Renamed {category.name}.", it => it.rename_category(id, name))
  }

  <section class="panel" aria-label={category.name}>
    <div class="line">
      <input
        class="title"
        aria-label="Rename the category {category.name}"
        value={category.name}
        on.change={rename(value)}
      />
      <button
        class="ghost icon small"
        aria-label="Remove the category {category.name}"
        on.click={remove_category(category)}
      >
        <Icon name={icons.trash_2}/>
      </button>
    </div>
    <EarlierNames names={category.earlier_names}/>
    <label class="several">
      <input
        type="checkbox"
        role="switch"
        aria-label="Several answers for {category.name}"
        checked={category.allows_several}
        on.change={if checked { allow_several(category) } else { allow_one(category) }}
      />
      "Several answers"
    </label>
    for it in state.board.catalog.traits_in(category.id) { <TraitLine item={it}/> }
    <form class="line" on.submit={add()}>
      <input
        aria-label="New trait for {category.name}"
        placeholder="New trait"
        value={edit @typed}
      />
      <button aria-label="Add to {category.name}" disabled={@typed.is_blank()}>"Add"</button>
    </form>
  </section>
}

view TraitLine(item: Trait) {
  // The trait that was on this line when the typing began.
  var chosen = Choices(state.board.catalog, [item.id])

  fn begin_typing() { @chosen = Choices(state.board.catalog, [item.id]) }

  fn rename(name: Text) {
    if @chosen.ids_in(state.board.catalog).is_empty() {
      toasts.show(CatalogError.gone.message, kind: :error)
    } else {
      rename_trait(item, name)
    }

    begin_typing()
  }

  <div class="line">
    <input
      aria-label="Rename {item.name}"
      value={item.name}
      on.focus={begin_typing()}
      on.change={rename(value)}
    />
    <small>{holders(item).with_noun("person", "people")}</small>
    <button class="ghost icon small" aria-label="Remove {item.name}" on.click={remove_trait(item)}>
      <Icon name={icons.x}/>
    </button>
  </div>
  <EarlierNames names={item.earlier_names}/>
}

view EarlierNames(names: [Text]) {
  if names.is_empty() { return }
  <p class="earlier">"Formerly {names.join(", ")}"</p>
}

fn holders(item: Trait) -> Size {
  state.board.roster.volunteers.count(it => it.profile.traits.has(item.id))
}

action allow_several(category: Category) {
  skip if running

  // Another tab may have only just added a trait that would be split.
  state.catch_up()
  compounds = state.board.catalog.compounds_in(category.id)
  if compounds.is_empty()
      or await state.confirm(
        "Split {compounds.size.with_noun("trait", "traits")} in {category.name}?",
        detail: "{describe_split(compounds)} Each is then removed, with its impossible marks and strikes, and its people get the parts.",
        accept: "Split",
      ) {
    attempt("{category.name} now allows several answers.", it => it.allow_several(category.id))
  }
}

fn allow_one(category: Category) {
  id = category.id
  state.change("{category.name} now allows one answer.", it => it.allow_one(id)) catch error {
    toasts.show(
      "{error.cards.with_noun("card has", "cards have")} several answers for {category.name}, so it can't be switched off.",
      kind: :error,
    )
  }
}

// Giving a trait its neighbor's name merges the two, which tidies "Mac" and "macOS" after an
// import.
action rename_trait(item: Trait, name: Text) {
  skip if running

  twin = state.board.catalog.trait_named(item.category, name) else item.id
  if twin == item.id {
    attempt("Renamed {item.name}.", it => it.rename_trait(item.id, name))
  } else if await state.confirm(
    "Merge {item.name} into {name}?",
    detail: "Everyone who has {item.name} will have {name} instead. What's impossible for either stays impossible.",
    accept: "Merge",
    is_destructive: false,
  ) {
    attempt("Merged {item.name} into {name}.", it => it.merge_trait(item.id, twin))
  }
}

action remove_trait(item: Trait) {
  skip if running

  if holders(item) == 0 or await confirm_removal(item.name) {
    state.change("Removed {item.name}.", it => it.remove_trait(item.id))
  }
}

action remove_category(category: Category) {
  skip if running

  if await confirm_removal(category.name) {
    state.change("Removed {category.name}.", it => it.remove_category(category.id))
  }
}

fn confirm_removal(name: Str) -> Bool {
  await state.confirm(
    "Remove {name}?",
    detail: "It will be taken off every card that has it.",
    accept: "Remove",
  )
}
