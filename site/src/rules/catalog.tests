import json

// Linux is added last, so the traits' ids aren't in the order of their categories.
fn interleaved() -> Catalog {
  var catalog = Catalog()
  (os, editor) = (catalog.add_category("OS"), catalog.add_category("Editor"))
  for (category, name) in [(os, "Mac"), (editor, "Vim"), (editor, "Xcode"), (os, "Linux")] {
    _ = catalog.add_trait(category, name)
  }

  catalog
}

fn id_of(catalog: Catalog, category: Str) -> CategoryId {
  catalog.category_named(category) else panic("the catalog has this category")
}

fn pair_names(catalog: Catalog) -> List<Text> {
  catalog.possible_pairs().map(pair => catalog.describe(pair))
}

test "each trait is paired once with each trait of another category" {
  expect pair_names(interleaved()) == ["Mac + Vim", "Mac + Xcode", "Linux + Vim", "Linux + Xcode"]
  expect pair_names(Catalog()) == []
}

test "an impossible pair is left out until it's allowed again, however often it was marked" {
  var catalog = interleaved()
  pair = catalog.possible_pairs()[3]
  catalog.set_impossible(pair, true)
  catalog.set_impossible(Pair(pair.high, pair.low), true)
  expect pair_names(catalog) == ["Mac + Vim", "Mac + Xcode", "Linux + Vim"]
  catalog.set_impossible(pair, false)
  expect catalog == interleaved()
}

test "a name can't be blank, or repeat one of its neighbors" {
  var catalog = interleaved()
  expect catalog.add_category("  ") fails CatalogError.blank
  expect catalog.add_category(" EDITOR ") fails CatalogError.taken
  expect catalog.add_trait(id_of(catalog, "OS"), "linux") fails CatalogError.taken
  expect catalog.add_trait(99, "BSD") fails CatalogError.missing
  expect catalog == interleaved()
  _ = catalog.add_trait(id_of(catalog, "Editor"), " Linux ")
  expect catalog.traits_in(id_of(catalog, "Editor")).map(it => it.name) == ["Vim", "Xcode", "Linux"]
}

test "there's room for eighty traits" {
  var catalog = interleaved()
  for n in 4..80 { _ = catalog.add_trait(id_of(catalog, "OS"), "OS {n}") }
  expect catalog.add_trait(id_of(catalog, "OS"), "One more") fails CatalogError.full
}

test "a trait whose name is vague or shared is shown with its category" {
  var catalog = interleaved()
  docker = catalog.add_category("Docker")
  (yes, linux) = (catalog.add_trait(docker, "Yes"), catalog.add_trait(docker, "Linux"))
  vim = catalog.traits[1].id
  expect catalog.describe(Pair(yes, vim)) == "Vim + Docker: Yes"
  expect catalog.describe(Pair(linux, vim)) == "Vim + Docker: Linux"
}

test "a backup can't be read if its traits would be miscounted, or missing from the map" {
  (from, to) = each(
    (`"id":4`, `"id":3`),
    (`"id":2`, `"id":1`),
    (`"category":2`, `"category":0`),
    (`"next_id":7`, `"next_id":6`),
  )
  saved = json.encode(interleaved())
  expect json.try_decode<Catalog>(saved) == interleaved()
  expect json.try_decode<Catalog>(saved.replace(from, to)) is none
}

test "removing a trait or a category keeps the marks of the others" {
  var catalog = interleaved()
  shell = catalog.add_category("Shell")
  _ = catalog.add_trait(shell, "fish")
  for pair in catalog.possible_pairs() { catalog.set_impossible(pair, true) }
  catalog.remove_trait(catalog.traits[0].id)
  catalog.remove_category(shell)
  expect catalog.impossible.map(it => catalog.describe(it)) == ["Linux + Vim", "Linux + Xcode"]
}
