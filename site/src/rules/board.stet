// Everything that the page saves. Only its methods can change it, so its claims cover every change.
import json { Json }
import ./catalog { Catalog, CategoryId, Pair, TraitId, keeps_marks }
import ./roster { Places, Profile, Roster, Stage, Volunteer, VolunteerId, keeps_refusals }

pub type Board {
  pub readonly catalog: Catalog,
  pub readonly roster: Roster,
  pub is_sample: Bool = false,
}
  claim every method except [move, remove_volunteer, clear] {
    keeps_refusals(old @roster.volunteers, @roster.volunteers)
  }
  claim every method except [set_impossible, clear] { keeps_marks(old @catalog, @catalog) }

pub Board is Json

pub fn Board.new() -> Board { Board { catalog: Catalog(), roster: Roster() } }

// Leaves only the number of places.
pub fn Board.clear(edit self) {
  places = @roster.places
  self = Board()
  @roster.places = places
}

pub fn Board.set_places(edit self, places: Places) { @roster.places = places }

pub fn Board.add_volunteer(edit self, profile: Profile, stage: Stage, now: Moment) {
  @roster.add(profile, stage, now)
}

pub fn Board.update_volunteer(edit self, id: VolunteerId, profile: Profile) {
  @roster.update(id, profile)
}

pub fn Board.remove_volunteer(edit self, id: VolunteerId) { @roster.remove(id) }

pub fn Board.move(edit self, id: VolunteerId, to: Stage, now: Moment) { @roster.move(id, to, now) }

pub fn Board.invite(edit self, ids: [VolunteerId], now: Moment) {
  claim @roster.places_held() <= max(old @roster.places, old @roster.places_held())
  claim @roster.volunteers.size == old @roster.volunteers.size
  claim every at, before in old @roster.volunteers {
    @roster.volunteers[at] == before
      or (before.stage == :waiting
        and ids.has(before.id)
        and @roster.volunteers[at] == Volunteer { ..before, stage: :invited, since: now })
  }

  claim if ids.size <= old @roster.free_places() {
    every at, before in old @roster.volunteers {
      if before.stage == :waiting and ids.has(before.id) {
        @roster.volunteers[at].stage == :invited
      }
    }
  }

  @roster.invite(ids, now)
}

pub fn Board.set_impossible(edit self, pair: Pair, is_impossible: Bool) {
  @catalog.set_impossible(pair, is_impossible)
}

pub fn Board.add_category(edit self, name: Str) -> CategoryId { @catalog.add_category(name) }

pub fn Board.add_trait(edit self, category: CategoryId, name: Str) -> TraitId {
  @catalog.add_trait(category, name)
}

pub fn Board.rename_category(edit self, id: CategoryId, name: Str) {
  @catalog.rename_category(id, name)
}

pub fn Board.rename_trait(edit self, id: TraitId, name: Str) { @catalog.rename_trait(id, name) }

// Those who had the trait get `successor` in its place, if there is one.
pub fn Board.remove_trait(edit self, id: TraitId, successor: TraitId? = none) {
  @roster.replace_trait(id, successor)
  @catalog.remove_trait(id)
}

pub fn Board.remove_category(edit self, id: CategoryId) {
  for it in @catalog.traits_in(id) { @roster.replace_trait(it.id, none) }

  @catalog.remove_category(id)
}
