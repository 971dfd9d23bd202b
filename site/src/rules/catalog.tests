import json

fn two_by_two() -> Catalog {
  var catalog = Catalog()
  (system, editor) = (catalog.add_category("System"), catalog.add_category("Editor"))
  for (category, name) in [(system, "Mac"), (editor, "Vim"), (editor, "Xcode"), (system, "Linux")] {
    _ = catalog.add_trait(category, name)
  }

  catalog
}

fn pair_names(catalog: Catalog) -> List<Text> {
  catalog.possible_pairs().map(pair => catalog.describe(pair))
}

test "each trait is paired once with each trait of another category" {
  expect pair_names(two_by_two()) == ["Mac + Vim", "Mac + Xcode", "Linux + Vim", "Linux + Xcode"]
  expect pair_names(Catalog()) == []
}

test "an impossible pair is left out until it's allowed again, however often it was marked" {
  var catalog = two_by_two()
  pair = catalog.possible_pairs()[3]
  catalog.set_impossible(pair, true)
  catalog.set_impossible(Pair(pair.high, pair.low), true)
  expect pair_names(catalog) == ["Mac + Vim", "Mac + Xcode", "Linux + Vim"]
  catalog.set_impossible(pair, false)
  expect catalog == two_by_two()
}

test "a name can't be blank, or repeat one of its neighbors" {
  var catalog = two_by_two()
  expect catalog.add_category("  ") fails CatalogError.blank
  expect catalog.add_category(" EDITOR ") fails CatalogError.taken
  expect catalog.add_trait(1, "linux") fails CatalogError.taken
  expect catalog.add_trait(99, "BSD") fails CatalogError.missing
  expect catalog == two_by_two()
  _ = catalog.add_trait(2, " Linux ")
  expect catalog.traits_in(2).map(it => it.name) == ["Vim", "Xcode", "Linux"]
}

test "there's room for eighty traits" {
  var catalog = two_by_two()
  for n in 4..80 { _ = catalog.add_trait(1, "System {n}") }
  expect catalog.add_trait(1, "One more") fails CatalogError.full
}

test "a trait whose name is vague or shared is shown with its category" {
  var catalog = two_by_two()
  docker = catalog.add_category("Docker")
  (yes, linux) = (catalog.add_trait(docker, "Yes"), catalog.add_trait(docker, "Linux"))
  vim = catalog.traits[1].id
  expect catalog.describe(Pair(yes, vim)) == "Vim + Docker: Yes"
  expect catalog.describe(Pair(linux, vim)) == "Vim + Docker: Linux"
}

test "a backup can't be read if its traits would be miscounted, or missing from the map" {
  (from, to) = each(
    (`"id":4`, `"id":3`),
    (`"id":2`, `"id":1`),
    (`"category":2`, `"category":0`),
    (`"next_id":7`, `"next_id":6`),
  )
  saved = json.encode(two_by_two())
  expect json.try_decode<Catalog>(saved) == two_by_two()
  expect json.try_decode<Catalog>(saved.replace(from, to)) is none
}

test "removing a trait or a category keeps the marks of the others" {
  var catalog = two_by_two()
  shell = catalog.add_category("Shell")
  _ = catalog.add_trait(shell, "fish")
  for pair in catalog.possible_pairs() { catalog.set_impossible(pair, true) }
  catalog.remove_trait(catalog.traits[0].id)
  catalog.remove_category(shell)
  expect catalog.impossible.map(it => catalog.describe(it)) == ["Linux + Vim", "Linux + Xcode"]
}
