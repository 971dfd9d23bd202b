// Everything that the page saves. Only its methods can change it, so its claims cover every change.
import json { Json }
import ./catalog {
  Catalog, CatalogError, CategoryId, Pair, Trait, TraitId, has_trait, is_setup, keeps_marks,
  switches_on,
}
import ./roster {
  Places, Profile, Roster, Stage, Volunteer, VolunteerId, is_merged, keeps_refusals, keeps_strikes,
}

pub type Board {
  pub readonly catalog: Catalog,
  pub readonly roster: Roster,
  pub is_sample: Bool = false,
  // The people who've been promised an invitation, in the order that they were pinned.
  pub readonly pins: List<VolunteerId> = [],
}
  // Nobody has two traits of a one-answer category, one that's been removed, or one twice.
  claim every it in @roster.volunteers { is_setup(@catalog, it.profile.traits) }
  claim every it in @roster.volunteers { it.profile.traits.all_distinct(id => id) }
  claim every method except [move, remove_volunteer, clear] {
    keeps_refusals(old @roster.volunteers, @roster.volunteers)
  }
  claim every method except [set_impossible, merge_trait, clear] {
    keeps_marks(old @catalog, @catalog)
  }
  claim every it in @roster.volunteers {
    every pair in it.struck { it.has_both(pair) }
  }
  claim every method except [set_struck, merge_trait, remove_volunteer, clear] {
    keeps_strikes(old @roster.volunteers, @roster.volunteers)
  }
  // Nobody is pinned twice, or while they're invited or active, and no pin outlasts its card.
  claim @pins.all_distinct(id => id)
  claim every id in @pins { is_unplaced(@roster, id) }
  claim every method except [set_pinned, move, invite, remove_volunteer, clear] {
    @pins == old @pins
  }

// Whether this person is on the board, and is neither invited nor active.
pub spec fn is_unplaced(roster: Roster, id: VolunteerId) -> Bool {
  any it in roster.volunteers { it.id == id and it.stage is not :invited | :active }
}

// A pin ends once its person has a place, or their card has gone. The others keep their order.
pub fn lasting_pins(pins: [VolunteerId], roster: Roster) -> List<VolunteerId> {
  claim result == pins.filter(id => is_unplaced(roster, id))

  pins.filter(id => roster.volunteers.any(it => it.id == id and not it.stage.holds_place))
}

// A board as it's written in the browser or in a backup. Its cards may not fit its catalog, since
// an earlier version of the page could save such a card, and a file can be edited.
pub data SavedBoard {
  catalog: Catalog,
  roster: Roster,
  is_sample: Bool = false,
  pins: List<VolunteerId> = [],
}

pub SavedBoard is Json

pub Board is Json

pub Board is StandIn {
  fn stand_in(self) -> SavedBoard {
    SavedBoard { catalog: @catalog, roster: @roster, is_sample: @is_sample, pins: @pins }
  }

  fn from_stand_in(take saved: SavedBoard) -> Board? { saved.mend() }
}

// How many cards would lose a trait if this were mended.
pub fn SavedBoard.misfits(self) -> Size {
  @roster.volunteers.count(it => @catalog.settle(it.profile.traits) != it.profile.traits)
}

// One bad card shouldn't lose the whole board, so only that card's extra traits are dropped. So is
// a pin that the page couldn't have left.
pub fn SavedBoard.mend(take self) -> Board {
  claim result.catalog == old @catalog
  claim every id: VolunteerId {
    result.pins.has(id) == ((old @pins).has(id) and is_unplaced(old @roster, id))
  }

  claim result.roster.volunteers.size == old @roster.volunteers.size
  claim every at, before in old @roster.volunteers {
    result.roster.volunteers[at].stage == before.stage
      and is_card_for(result.catalog, before.profile, result.roster.volunteers[at].profile)
  }

  @roster.revise_traits(ids => @catalog.settle(ids))
  pins = lasting_pins(Set.of(@pins).keys(), @roster)
  Board { catalog: @catalog, roster: @roster, is_sample: @is_sample, pins }
}

pub fn Board.new() -> Board { Board { catalog: Catalog(), roster: Roster() } }

// Leaves only the number of places.
pub fn Board.clear(edit self) {
  places = @roster.places
  self = Board()
  @roster.places = places
}

pub fn Board.set_places(edit self, places: Places) { @roster.places = places }

// A card says what it was given, and only leaves out a trait if they don't make a setup.
spec fn is_card_for(catalog: Catalog, given: Profile, card: Profile) -> Bool {
  card == Profile { ..given, traits: card.traits }
    and card.traits.all(id => given.traits.has(id))
    and if is_setup(catalog, given.traits) { given.traits.all(id => card.traits.has(id)) }
}

pub fn Board.add_volunteer(edit self, profile: Profile, stage: Stage, now: Moment) {
  claim @roster.volunteers.last() is some(added)
    and added.stage == stage
    and is_card_for(@catalog, profile, added.profile)

  @roster.add(Profile { ..profile, traits: @catalog.settle(profile.traits) }, stage, now)
}

pub fn Board.update_volunteer(edit self, id: VolunteerId, profile: Profile) {
  claim every it in @roster.volunteers {
    if it.id == id { is_card_for(@catalog, profile, it.profile) }
  }

  @roster.update(id, Profile { ..profile, traits: @catalog.settle(profile.traits) })
}

pub fn Board.set_struck(edit self, id: VolunteerId, pair: Pair, is_struck: Bool) {
  claim identical(@catalog, old @catalog) and @roster.places == old @roster.places
  claim @roster.volunteers.size == old @roster.volunteers.size
  claim every at, before in old @roster.volunteers {
    card = @roster.volunteers[at]
    if before.id != id {
      card == before
    } else {
      card == Volunteer { ..before, struck: card.struck } and every other: Pair {
        card.struck.has(other)
          == if other == pair {
            is_struck and card.has_both(pair)
          } else {
            before.struck.has(other)
          }
      }
    }
  }

  @roster.set_struck(id, pair, is_struck)
}

// Another tab may have just pinned or moved this person, and then there's nothing to pin.
pub fn Board.set_pinned(edit self, id: VolunteerId, is_pinned: Bool) {
  // Coverage is worked out from these two alone, so nobody moves and no figure changes.
  claim identical(@catalog, old @catalog) and identical(@roster, old @roster)

  spec is_waiting = any it in old @roster.volunteers { it.id == id and it.stage == :waiting }
  claim @pins
    == if not is_pinned {
      (old @pins).filter(it => it != id)
    } else if is_waiting and not (old @pins).has(id) {
      old @pins + [id]
    } else {
      old @pins
    }

  if not is_pinned {
    @pins.retain(it => it != id)
  } else if @roster.get(id)?.stage == :waiting and not @pins.has(id) {
    @pins.push(id)
  }
}

pub fn Board.remove_volunteer(edit self, id: VolunteerId) {
  claim every it: Volunteer {
    @roster.volunteers.has(it) == ((old @roster.volunteers).has(it) and it.id != id)
  }

  claim @pins == lasting_pins(old @pins, @roster)

  @roster.remove(id)
  @pins = lasting_pins(@pins, @roster)
}

pub fn Board.move(edit self, id: VolunteerId, to: Stage, now: Moment) {
  claim @roster.volunteers.size == old @roster.volunteers.size
  claim every at, before in old @roster.volunteers {
    if before.id != id or (before.stage == :declined and to != :waiting) {
      @roster.volunteers[at] == before
    } else {
      @roster.volunteers[at].stage == to
    }
  }

  claim @pins == lasting_pins(old @pins, @roster)

  @roster.move(id, to, now)
  @pins = lasting_pins(@pins, @roster)
}

pub fn Board.invite(edit self, ids: [VolunteerId], now: Moment) {
  claim @roster.places_held() <= max(old @roster.places, old @roster.places_held())
  claim @roster.volunteers.size == old @roster.volunteers.size
  claim every at, before in old @roster.volunteers {
    @roster.volunteers[at] == before
      or (before.stage == :waiting
        and ids.has(before.id)
        and @roster.volunteers[at] == Volunteer { ..before, stage: :invited, since: now })
  }

  claim if ids.size <= old @roster.free_places() {
    every at, before in old @roster.volunteers {
      if before.stage == :waiting and ids.has(before.id) {
        @roster.volunteers[at].stage == :invited
      }
    }
  }

  claim @pins == lasting_pins(old @pins, @roster)

  @roster.invite(ids, now)
  @pins = lasting_pins(@pins, @roster)
}

pub fn Board.set_impossible(edit self, pair: Pair, is_impossible: Bool) {
  claim every other: Pair {
    @catalog.impossible.has(other)
      == if other == pair { is_impossible } else { (old @catalog.impossible).has(other) }
  }

  @catalog.set_impossible(pair, is_impossible)
}

pub fn Board.add_category(edit self, name: Str, allows_several: Bool = false) -> CategoryId {
  @catalog.add_category(name, allows_several: allows_several)
}

pub fn Board.add_trait(edit self, category: CategoryId, name: Str) -> TraitId {
  @catalog.add_trait(category, name)
}

pub fn Board.find_or_add_traits(edit self, category: CategoryId, answers: [Text]) -> List<TraitId> {
  @catalog.find_or_add_traits(category, answers)
}

pub fn Board.rename_category(edit self, id: CategoryId, name: Str) {
  @catalog.rename_category(id, name)
}

pub fn Board.rename_trait(edit self, id: TraitId, name: Str) { @catalog.rename_trait(id, name) }

pub fn Board.remove_trait(edit self, id: TraitId) {
  claim @catalog.traits == (old @catalog.traits).filter(it => it.id != id)
  claim keeps_answers(old self, self)

  @roster.revise_traits(ids => ids.filter(it => it != id))
  @catalog.remove_trait(id)
}

// Those who had the trait get `into` in its place, and so do its impossible pairs. `into` also
// gets its names.
pub fn Board.merge_trait(edit self, id: TraitId, into: TraitId) {
  claim if fails {
    identical(self, old self)
  } else {
    any merged in old @catalog.traits {
      merged.id == id
        and @catalog.traits
          == (old @catalog.traits)
            .map(it => if it.id == into {
              Trait { ..it, earlier_names: it.earlier_names + merged.earlier_names + [merged.name] }
            } else {
              it
            })
            .filter(it => it.id != id)
    }
  }

  claim if succeeds {
    every at, before in old @roster.volunteers {
      is_merged(before, id, into, @roster.volunteers[at])
    }
  }

  // What was impossible under either name still is, and nothing else has become so.
  claim if succeeds {
    every other in @catalog.traits {
      if other.id != into {
        @catalog.impossible.has(Pair(into, other.id))
          == ((old @catalog.impossible).has(Pair(into, other.id))
            or (old @catalog.impossible).has(Pair(id, other.id)))
      }
    }
  }

  claim if succeeds {
    every pair: Pair {
      if not pair.has(into) {
        @catalog.impossible.has(pair) == ((old @catalog.impossible).has(pair) and not pair.has(id))
      }
    }
  }

  // Another tab may have just removed either one.
  item = @catalog.traits.first_where(it => it.id == id) else fail CatalogError.gone
  if id == into or not @catalog.traits.any(it => it.id == into and it.category == item.category) {
    fail CatalogError.gone
  }

  @roster.merge_trait(id, into)
  @catalog.add_earlier_names(into, item.earlier_names + [item.name])
  @catalog.copy_marks(id, into)
  @catalog.remove_trait(id)
  prove every at, card in @roster.volunteers { is_setup(@catalog, card.profile.traits) } by {
    merges_keep_setups(old @catalog, @catalog, id, into, (old @roster.volunteers)[at], card)
  }
}

proof fn merges_keep_setups(
  before: Catalog,
  after: Catalog,
  id: TraitId,
  into: TraitId,
  was: Volunteer,
  card: Volunteer,
) {
  require is_setup(before, was.profile.traits) and is_merged(was, id, into, card)
  require after.categories == before.categories
  require every it in before.traits { it.id == id or has_trait(after, it.id) }
  require every it in after.traits {
    before.traits.any(other => other.id == it.id and other.category == it.category)
  }

  require any one in before.traits {
    one.id == id and before.traits.any(it => it.id == into and it.category == one.category)
  }

  require id != into
  claim is_setup(after, card.profile.traits)
}

pub fn Board.remove_category(edit self, id: CategoryId) {
  claim @catalog.traits == (old @catalog.traits).filter(it => it.category != id)
  claim keeps_answers(old self, self)

  @catalog.remove_category(id)
  @roster.revise_traits(ids => ids.filter(held => @catalog.traits.any(it => it.id == held)))
}

// Splits each trait whose name has a separator, and gives its people the parts.
pub fn Board.allow_several(edit self, id: CategoryId) {
  claim if fails { identical(self, old self) } else { @catalog.allows_several(id) }
  claim if succeeds { switches_on(old @catalog, id, @catalog) }
  claim @roster.places == old @roster.places
  claim changes_only_answers(old @roster.volunteers, @roster.volunteers)

  // Nobody loses a trait that's still there, or gains one unless theirs was split.
  claim every at, before in old @roster.volunteers {
    (had, has) = (before.profile.traits, @roster.volunteers[at].profile.traits)
    had.all(it => has.has(it) or not has_trait(@catalog, it))
      and (has.all(it => had.has(it)) or had.any(it => not has_trait(@catalog, it)))
  }

  var catalog = copy @catalog
  parts = catalog.allow_several(id)
  @roster.revise_traits(ids => with_parts(catalog, ids, parts))
  @catalog = catalog
}

fn with_parts(
  catalog: Catalog,
  ids: [TraitId],
  parts: Map<TraitId, List<TraitId>>,
) -> List<TraitId> {
  spec have_room = every _, added in parts {
    every part in added {
      catalog.traits.any(it => it.id == part and catalog.allows_several(it.category))
    }
  }

  claim is_setup(catalog, result) and result.all_distinct(id => id)
  claim result.all(id => ids.has(id)) or ids.any(id => parts.has(id))

  // A part pushes nothing off the card.
  claim every one in catalog.traits {
    if have_room and ids.has(one.id) and not result.has(one.id) {
      not catalog.allows_several(one.category) and any other in catalog.traits {
        other.id != one.id and other.category == one.category and ids.has(other.id)
      }
    }
  }

  catalog.settle(ids + ids.flat_map(it => parts.get(it) else []))
}

pub spec fn changes_only_answers(before: [Volunteer], after: [Volunteer]) -> Bool {
  after.size == before.size and every at, it in before {
    profile = Profile { ..it.profile, traits: after[at].profile.traits }
    after[at] == Volunteer { ..it, profile, struck: after[at].struck }
  }
}

pub data SeveralInUse { cards: Size }

// This is refused while any card has several, since only its owner knows which one to keep.
pub fn Board.allow_one(edit self, id: CategoryId) {
  claim fails == any it in old @roster.volunteers { has_several(old @catalog, id, it) }
  claim if fails { identical(self, old self) } else { not @catalog.allows_several(id) }
  claim identical(@roster, old @roster) and @catalog.traits == old @catalog.traits

  cards = @roster.volunteers.count(it => has_several(@catalog, id, it))
  if cards > 0 { fail SeveralInUse { cards } }
  @catalog.allow_one(id)
}

fn has_several(catalog: Catalog, category: CategoryId, person: Volunteer) -> Bool {
  claim result == any one in catalog.traits {
    any other in catalog.traits {
      one.id != other.id
        and one.category == category
        and other.category == category
        and person.has_both(Pair(one.id, other.id))
    }
  }

  held = catalog.traits_in(category).filter(it => person.profile.traits.has(it.id))
  held.any(one => held.any(other => one.id != other.id))
}

// Everyone has the same traits as before, among those that still exist.
spec fn keeps_answers(before: Board, after: Board) -> Bool {
  after.roster.volunteers.size == before.roster.volunteers.size
    and every at, person in before.roster.volunteers {
      every item in after.catalog.traits {
        after.roster.volunteers[at].profile.traits.has(item.id)
          == person.profile.traits.has(item.id)
      }
    }
}
