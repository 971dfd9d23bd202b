// Everything that the page saves.
import json { Json }
import ./catalog { Catalog, CategoryId, TraitId }
import ./roster { Roster }

pub data Board { catalog: Catalog, roster: Roster, is_sample: Bool = false }
pub Board is Json

pub fn Board.new() -> Board { Board { catalog: Catalog(), roster: Roster() } }

// Leaves only the number of places.
pub fn Board.clear(edit self) {
  places = @roster.places
  self = Board()
  @roster.places = places
}

// Those who had the trait get `successor` in its place, if there is one.
pub fn Board.remove_trait(edit self, id: TraitId, successor: TraitId? = none) {
  @roster.replace_trait(id, successor)
  @catalog.remove_trait(id)
}

pub fn Board.remove_category(edit self, id: CategoryId) {
  for it in @catalog.traits_in(id) { @roster.replace_trait(it.id, none) }

  @catalog.remove_category(id)
}
