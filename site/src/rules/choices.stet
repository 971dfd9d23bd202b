// Traits that have been chosen on the page, and are held while the board may change. An id isn't
// enough, since it can pass to another trait after an undo, or when the board is replaced.
import ./catalog { Catalog, Category, Trait, TraitId, is_same_term }

// A trait and its category, as they were when it was chosen.
data Choice { item: Trait, category: Category }

// Its ids can only be had by way of a catalog, so no view can use a stale one.
pub type Choices { choices: List<Choice> = [] }

// Whether two names are the same, or one was renamed to the other. Undo can take a rename back.
fn is_named_alike(one: Str, one_was: [Text], other: Str, other_was: [Text]) -> Bool {
  is_same_term(one, other)
    or other_was.any(it => is_same_term(it, one))
    or one_was.any(it => is_same_term(it, other))
}

fn Choice.is_in(self, catalog: Catalog) -> Bool {
  catalog.traits.any(item => {
    item.id == @item.id
      and is_named_alike(@item.name, @item.earlier_names, item.name, item.earlier_names)
      and catalog.categories.any(it => {
        it.id == item.category
          and is_named_alike(@category.name, @category.earlier_names, it.name, it.earlier_names)
      })
  })
}

pub fn Choices.new(catalog: Catalog, ids: [TraitId]) -> Choices {
  var choices = List<Choice>()
  for id in ids {
    item = catalog.traits.first_where(it => it.id == id) else continue
    category = catalog.categories.first_where(it => it.id == item.category)
      else panic("each trait's category exists")
    choices.push(Choice { item, category })
  }

  Choices { choices }
}

// The chosen traits that this catalog still has, in the order that they were chosen.
pub fn Choices.ids_in(self, catalog: Catalog) -> List<TraitId> {
  @choices.filter(it => it.is_in(catalog)).map(it => it.item.id)
}

// The names that the others had.
pub fn Choices.dropped_from(self, catalog: Catalog) -> List<Text> {
  @choices.filter(it => not it.is_in(catalog)).map(it => it.item.name)
}
