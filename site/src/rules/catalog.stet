// The traits that a volunteer can have, and which pairs of them need a tester.
import json { Json }
import unicode
import ./answers { has_separator, split_answers }

// The number of pairs grows with the square of this, and the map has a square for each.
pub const max_traits = 80

pub type CategoryId = Int
pub type TraitId = Int

// A question that each volunteer answers, such as "Editor". An import still reads its earlier
// names.
pub data Category {
  key id: CategoryId,
  name: Text,
  earlier_names: List<Text> = [],
  allows_several: Bool = false,
}

// One answer to it, such as "Neovim". Its earlier names include those of traits merged into it.
pub data Trait { key id: TraitId, category: CategoryId, name: Text, earlier_names: List<Text> = [] }

// The ids are in order, so that there's only one way to write each pair.
pub data Pair { low: TraitId, high: TraitId } where low <= high

pub fn Pair.new(one: TraitId, other: TraitId) -> Pair {
  claim (result.low, result.high) == (one, other) or (result.low, result.high) == (other, one)

  Pair { low: min(one, other), high: max(one, other) }
}

pub fn Pair.has(self, id: TraitId) -> Bool { @low == id or @high == id }

pub table CatalogError | message: Str {
  blank                | "Type a name first."
  taken                | "That name is already in use."
  compound             | "With several answers on, a name can't have a semicolon, or a comma outside round brackets."
  full                 | "The board has no room for more traits."
  missing              | "That category has been removed."
  gone                 | "That trait has been removed."
}

pub type Catalog {
  pub readonly categories: List<Category> = [],
  pub readonly traits: List<Trait> = [],
  pub readonly impossible: List<Pair> = [],
  next_id: Int = 1,
}
  // A saved board or a backup that breaks one of these claims can't be read.
  claim @traits.size <= max_traits
  // allow(slow-guard): There are at most 80 traits.
  claim every later in 0..@traits.size {
    every earlier in 0..later { @traits[earlier].id != @traits[later].id }
  }
  // The map relies on this order to draw each pair once.
  // allow(slow-guard): A board has a handful of categories.
  claim every later in 0..@categories.size {
    every earlier in 0..later { @categories[earlier].id < @categories[later].id }
  }
  // allow(slow-guard): There are at most 80 traits.
  claim every item in @traits {
    any category in @categories { category.id == item.category }
  }
  // An import would read such a name as several, even from the board's own export.
  // allow(slow-guard): There are at most 80 traits.
  claim every category in @categories {
    every item in @traits {
      if category.allows_several and item.category == category.id { not has_separator(item.name) }
    }
  }
  claim every item in @traits { item.id < @next_id }
  claim every category in @categories { category.id < @next_id }
  // Editing the traits never makes a gap of an impossible pair, or hides one that's possible.
  claim every method except [set_impossible, copy_marks] { keeps_marks(old self, self) }

pub spec fn has_trait(catalog: Catalog, id: TraitId) -> Bool {
  catalog.traits.any(it => it.id == id)
}

// No trait has this id, and none will be given it.
pub spec fn is_retired(catalog: Catalog, id: TraitId) -> Bool {
  id < catalog.next_id and not has_trait(catalog, id)
}

// A mark only goes when one of its two traits does, and none is added.
pub spec fn keeps_marks(before: Catalog, after: Catalog) -> Bool {
  every pair: Pair {
    after.impossible.has(pair)
      == (before.impossible.has(pair)
        and every id in [pair.low, pair.high] { has_trait(after, id) or not has_trait(before, id) })
  }
}

pub Catalog is Json

pub fn Catalog.new() -> Catalog { Catalog {} }

// The pairs that need a tester: any two traits from different categories, unless they're
// impossible.
pub fn Catalog.possible_pairs(self) -> List<Pair> {
  claim every pair in result { not @impossible.has(pair) }
  claim every one in @traits {
    every other in @traits {
      if one.category != other.category and not @impossible.has(Pair(one.id, other.id)) {
        result.has(Pair(one.id, other.id))
      }
    }
  }

  // No pair counts twice, and none is of one category or has a trait that's been removed.
  claim result.all_distinct(pair => pair)
  claim every pair in result {
    any low in @traits {
      any high in @traits {
        low.id == pair.low and high.id == pair.high and low.category != high.category
      }
    }
  }

  var pairs = Set<Pair>()
  for done, one in @traits {
    invariant every earlier in @traits[..done] {
      every other in @traits {
        if @go_together(earlier, other) { pairs.has(Pair(earlier.id, other.id)) }
      }
    }

    for other in @traits {
      if @go_together(one, other) { pairs.add(Pair(one.id, other.id)) }
    }
  }

  pairs.keys()
}

fn Catalog.go_together(self, one: Trait, other: Trait) -> Bool {
  one.category != other.category and not @impossible.has(Pair(one.id, other.id))
}

pub fn Catalog.set_impossible(edit self, pair: Pair, is_impossible: Bool) {
  claim @traits == old @traits
  claim @impossible.has(pair) == is_impossible
  claim every other: Pair {
    other == pair or @impossible.has(other) == (old @impossible).has(other)
  }

  @impossible.retain(other => other != pair)
  if is_impossible { @impossible.push(pair) }
}

// Whatever can't go with one trait then can't go with the other either.
pub fn Catalog.copy_marks(edit self, from: TraitId, to: TraitId) {
  claim @traits == old @traits
  claim every pair: Pair {
    @impossible.has(pair)
      == ((old @impossible).has(pair) or any it in @traits {
        pair == Pair(to, it.id) and (old @impossible).has(Pair(from, it.id))
      })
  }

  copies = @traits
    .filter(it => @impossible.has(Pair(from, it.id)) and not @impossible.has(Pair(to, it.id)))
    .map(it => Pair(to, it.id))
  @impossible += copies
}

pub fn Catalog.traits_in(self, category: CategoryId) -> List<Trait> {
  @traits.filter(it => it.category == category)
}

pub fn Catalog.allows_several(self, category: CategoryId) -> Bool {
  claim result == any it in @categories { it.id == category and it.allows_several }

  @categories.any(it => it.id == category and it.allows_several)
}

// Whether one person could have these traits: they all exist, and no two share a one-answer
// category.
pub spec fn is_setup(catalog: Catalog, ids: [TraitId]) -> Bool {
  ids.all(id => has_trait(catalog, id)) and every one in catalog.traits {
    every other in catalog.traits {
      if ids.has(one.id) and ids.has(other.id) and one.category == other.category {
        one.id == other.id or catalog.allows_several(one.category)
      }
    }
  }
}

// Makes a setup of any ids. It drops repeats and those that have been removed, and keeps the last
// one that's given for each one-answer category.
pub fn Catalog.settle(self, ids: [TraitId]) -> List<TraitId> {
  claim is_setup(self, result) and result.all_distinct(id => id)
  claim every id in result { ids.has(id) }
  claim every item in @traits {
    if ids.has(item.id) {
      (result.has(item.id) or not @allows_several(item.category))
        and any kept in @traits { kept.category == item.category and result.has(kept.id) }
    }
  }

  claim if ids.last() is some(last) and has_trait(self, last) { result.has(last) }

  var kept = List<Trait>()
  for done, id in ids {
    invariant every it in kept { @traits.has(it) and ids.has(it.id) }
    invariant every later in 0..kept.size {
      every earlier in 0..later { not @compete(kept[earlier], kept[later]) }
    }

    invariant every it in @traits {
      if ids[..done].has(it.id) { kept.any(other => @compete(other, it)) }
    }

    invariant if done > 0 and has_trait(self, ids[done - 1]) {
      kept.any(it => it.id == ids[done - 1])
    }

    item = @traits.first_where(it => it.id == id) else continue
    kept.retain(it => not @compete(it, item))
    kept.push(item)
  }

  kept.map(it => it.id)
}

// Whether a card only has room for one of these.
fn Catalog.compete(self, one: Trait, other: Trait) -> Bool {
  one.id == other.id or (one.category == other.category and not @allows_several(one.category))
}

// The given traits replace the known ones in their categories, and the other categories keep
// theirs.
pub fn Catalog.replace_answers(self, known: [TraitId], given: [TraitId]) -> List<TraitId> {
  claim every item in @traits {
    result.has(item.id)
      == if @traits.any(it => it.category == item.category and given.has(it.id)) {
        given.has(item.id)
      } else {
        known.has(item.id)
      }
  }

  answered = @traits.filter(it => given.has(it.id)).map(it => it.category)
  dropped = @traits.filter(it => answered.has(it.category) and not given.has(it.id))
  known.filter(id => not dropped.any(it => it.id == id)) + given.filter(id => not known.has(id))
}

// The traits that have these ids, in the order of their categories.
pub fn Catalog.look_up(self, ids: [TraitId]) -> List<Trait> {
  @traits.filter(it => ids.has(it.id)).sorted_by(it => it.category)
}

// Sorts pairs by the trait that's named first and then by the other, each as Setup lists them.
pub fn Catalog.in_setup_order(self, pairs: [Pair]) -> List<Pair> {
  claim is_permutation(result, pairs)

  ids = @traits.sorted_by(it => it.category).map(it => it.id)
  pairs.sorted_by(pair => [pair.low, pair.high].filter_map(id => ids.find(id)).sorted())
}

// Names a pair, as in "Linux + Neovim".
pub fn Catalog.describe(self, pair: Pair) -> Text { @labels([pair.low, pair.high]).join(" + ") }

pub fn Catalog.labels(self, ids: [TraitId]) -> List<Text> { @look_up(ids).map(it => @label(it)) }

// A name that says too little by itself gets its category's too, as in "Uses Docker: Yes".
pub fn Catalog.label(self, item: Trait) -> Text {
  is_vague = item.name.lower_ascii() is "yes" | "no" | "other" | "none"
  is_shared = @traits.any(it => it.name == item.name and it.id != item.id)
  if not is_vague and not is_shared { return item.name }
  category = @categories.first_where(it => it.id == item.category) else return item.name
  "{category.name}: {item.name}"
}

// Compares the names of traits, categories or stages. People's go by identity.person_key instead.
pub fn is_same_term(one: Str, other: Str) -> Bool {
  unicode.name_key(one) == unicode.name_key(other)
}

pub fn Catalog.category_named(self, name: Str) -> CategoryId? {
  @categories.first_where(it => is_same_term(it.name, name))?.id
}

pub fn Catalog.trait_named(self, category: CategoryId, name: Str) -> TraitId? {
  @traits.first_where(it => it.category == category and is_same_term(it.name, name))?.id
}

spec fn is_among(name: Str, names: [Text]) -> Bool {
  any it in names { unicode.name_key(it) == unicode.name_key(name) }
}

pub spec fn remembers_category(catalog: Catalog, name: Str) -> Bool {
  any it in catalog.categories {
    unicode.name_key(it.name) == unicode.name_key(name) or is_among(name, it.earlier_names)
  }
}

pub spec fn remembers_trait(catalog: Catalog, category: CategoryId, name: Str) -> Bool {
  any it in catalog.traits {
    it.category == category
      and (unicode.name_key(it.name) == unicode.name_key(name) or is_among(name, it.earlier_names))
  }
}

// The categories and traits that were there are untouched, and no new one has a name of theirs.
pub spec fn only_adds_new_names(before: Catalog, after: Catalog) -> Bool {
  before.categories.size <= after.categories.size
    and before.traits.size <= after.traits.size
    and (every at, it in after.categories {
      if at < before.categories.size {
        it == before.categories[at]
      } else {
        not remembers_category(before, it.name)
      }
    })
    and every at, it in after.traits {
      if at < before.traits.size {
        it == before.traits[at]
      } else {
        not remembers_trait(before, it.category, it.name)
      }
    }
}

// The category that has this name, or else the one that used to.
pub fn Catalog.category_known_as(self, name: Str) -> CategoryId? {
  claim (result is not none) == remembers_category(self, name)

  @category_named(name) else @categories.first_where(it => has_name(it.earlier_names, name))?.id
}

// The trait that has this name, or else the one that used to.
pub fn Catalog.trait_known_as(self, category: CategoryId, name: Str) -> TraitId? {
  claim (result is not none) == remembers_trait(self, category, name)

  @trait_named(category, name)
    else @traits.first_where(it => it.category == category and has_name(it.earlier_names, name))?.id
}

fn has_name(names: [Text], name: Str) -> Bool { names.any(it => is_same_term(it, name)) }

fn without_name(names: [Text], name: Str) -> List<Text> {
  claim is_among(name, names) or result == names

  names.filter(it => not is_same_term(it, name))
}

// A name has one owner, so whatever takes it now takes it from the one that used to have it.
fn Catalog.release_category_name(edit self, name: Str) {
  claim remembers_category(old self, name) or @categories == old @categories

  for edit it in @categories { it.earlier_names = without_name(it.earlier_names, name) }
}

fn Catalog.release_trait_name(edit self, category: CategoryId, name: Str) {
  claim remembers_trait(old self, category, name) or @traits == old @traits

  for edit it in @traits {
    if it.category == category { it.earlier_names = without_name(it.earlier_names, name) }
  }
}

fn tidy_name(typed: Str) -> Text {
  name = unicode.trim(typed)
  if name.is_empty() { fail CatalogError.blank }
  name
}

fn Catalog.tidy_trait_name(self, category: CategoryId, typed: Str) -> Text {
  name = tidy_name(typed)
  if @allows_several(category) and has_separator(name) { fail CatalogError.compound }
  name
}

pub fn Catalog.add_category(edit self, name: Str, allows_several: Bool = false) -> CategoryId {
  claim @traits == old @traits
  claim remembers_category(old self, name) or only_adds_new_names(old self, self)

  if @category_named(name) is not none { fail CatalogError.taken }
  tidied = tidy_name(name)
  @release_category_name(tidied)
  @categories.push(Category { id: @next_id, name: tidied, allows_several })
  @next_id += 1
  @next_id - 1
}

pub fn Catalog.add_trait(edit self, category: CategoryId, name: Str) -> TraitId {
  claim if fails {
    @traits == old @traits
  } else {
    @traits.last() is some(added)
      and added.id == result
      and added.category == category
      and @traits.size == old @traits.size + 1
      and every at, before in old @traits {
        @traits[at] == Trait { ..before, earlier_names: @traits[at].earlier_names }
      }
  }

  claim remembers_trait(old self, category, name) or only_adds_new_names(old self, self)

  if not @categories.any(it => it.id == category) { fail CatalogError.missing }
  if @trait_named(category, name) is not none { fail CatalogError.taken }
  if @traits.size >= max_traits { fail CatalogError.full }
  tidied = @tidy_trait_name(category, name)
  @release_trait_name(category, tidied)
  @traits.push(Trait { id: @next_id, category, name: tidied })
  @next_id += 1
  @next_id - 1
}

pub fn Catalog.rename_category(edit self, id: CategoryId, name: Str) {
  claim @traits == old @traits

  if @category_named(name) is some(other) and other != id { fail CatalogError.taken }
  found = @categories.find_where(it => it.id == id) else return
  tidied = tidy_name(name)
  edit category = @categories[found]
  category.earlier_names.push(replace(edit category.name, tidied))
  @release_category_name(tidied)
}

pub fn Catalog.rename_trait(edit self, id: TraitId, name: Str) {
  claim @traits.size == old @traits.size
  claim every at, before in old @traits {
    @traits[at] == Trait {
      ..before,
      name: if before.id == id { @traits[at].name } else { before.name },
      earlier_names: @traits[at].earlier_names,
    }
  }

  found = @traits.find_where(it => it.id == id) else return
  if @trait_named(@traits[found].category, name) is some(other) and other != id {
    fail CatalogError.taken
  }

  tidied = @tidy_trait_name(@traits[found].category, name)
  edit item = @traits[found]
  item.earlier_names.push(replace(edit item.name, tidied))
  @release_trait_name(copy @traits[found].category, tidied)
}

pub fn Catalog.add_earlier_names(edit self, id: TraitId, names: [Text]) {
  claim @categories == old @categories

  for edit it in @traits {
    if it.id == id { it.earlier_names += names }
  }
}

pub fn Catalog.remove_trait(edit self, id: TraitId) {
  claim @traits == (old @traits).filter(it => it.id != id)

  if not @traits.any(it => it.id == id) { return }
  @traits.retain(it => it.id != id)
  @impossible.retain(pair => not pair.has(id))
}

pub fn Catalog.remove_category(edit self, id: CategoryId) {
  claim @traits == (old @traits).filter(it => it.category != id)
  claim @categories == (old @categories).filter(it => it.id != id)

  removed = @traits_in(id)
  @impossible.retain(pair => not removed.any(it => pair.has(it.id)))
  @traits.retain(it => it.category != id)
  @categories.retain(it => it.id != id)
}

// The traits that switching this category to several answers would split.
pub fn Catalog.compounds_in(self, category: CategoryId) -> List<Trait> {
  @traits.filter(it => it.category == category and has_separator(it.name))
}

pub fn describe_split(compounds: [Trait]) -> Text {
  "{compounds.map(it => "“{it.name}”").join(", ")} will be split."
}

// Only this category is switched on. It loses just the traits that have a separator, and the others
// keep their ids and names.
pub spec fn switches_on(before: Catalog, id: CategoryId, after: Catalog) -> Bool {
  after.categories.size == before.categories.size
    and (every at, it in before.categories {
      after.categories[at] == Category { ..it, allows_several: it.allows_several or it.id == id }
    })
    and (every other: TraitId { not is_retired(before, other) or is_retired(after, other) })
    and every item in before.traits {
      if item.category == id and has_separator(item.name) {
        is_retired(after, item.id)
      } else {
        after.traits.any(it => it == Trait { ..item, earlier_names: it.earlier_names })
      }
    }
}

// Returns the parts of each trait that's split. If this fails, the catalog is left part changed.
pub fn Catalog.allow_several(edit self, id: CategoryId) -> Map<TraitId, List<TraitId>> {
  claim if succeeds { @allows_several(id) and switches_on(old self, id, self) }
  claim if succeeds {
    every item in old @traits { result.has(item.id) == not has_trait(self, item.id) }
  }

  claim if succeeds {
    every _, parts in result {
      every part in parts { @traits.any(it => it.id == part and it.category == id) }
    }
  }

  found = @categories.find_where(it => it.id == id) else fail CatalogError.missing

  // They all go first, which makes room for their parts, and frees their earlier names.
  compounds = @compounds_in(id)
  @impossible.retain(pair => not compounds.any(it => pair.has(it.id)))
  @traits.retain(it => not compounds.has(it))
  for edit it in @traits {
    if it.category == id { it.earlier_names.retain(name => not has_separator(name)) }
  }

  @categories[found].allows_several = true
  var parts = Map<TraitId, List<TraitId>>()
  for done, item in compounds {
    invariant @next_id >= old @next_id
    invariant keeps_marks(old self, self) and switches_on(old self, id, self)
    invariant every key: TraitId { parts.has(key) == compounds[..done].any(it => it.id == key) }

    parts[item.id] = @find_or_add_traits(id, split_answers(item.name))
  }

  parts
}

pub fn Catalog.allow_one(edit self, id: CategoryId) {
  for edit it in @categories {
    if it.id == id { it.allows_several = false }
  }
}

// Reads each answer by the current and earlier names, and adds a trait for any that's new.
pub fn Catalog.find_or_add_traits(
  edit self,
  category: CategoryId,
  answers: [Text],
) -> List<TraitId> {
  claim only_adds_new_names(old self, self)
  claim @categories == old @categories and @impossible == old @impossible
  claim @next_id >= old @next_id
  claim every at, it in @traits { at < old @traits.size or it.id >= old @next_id }
  claim if succeeds {
    every id in result { @traits.any(it => it.id == id and it.category == category) }
  }

  var ids = List<TraitId>()
  for answer in answers {
    ids.push(@trait_known_as(category, answer) else @add_trait(category, answer))
  }

  ids
}
