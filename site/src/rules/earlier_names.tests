// How an import reads the names that traits and categories used to have.
import json
import ./board { Board }
import ./catalog { CategoryId, TraitId }
import ./columns { Purpose, guess_purposes }
import ./intake { take_in }
import ./sheet { read_sheet }

// With so few words, a generated step often reuses a name. The last is two answers in one.
table Word | text: Str {
  ash      | "ash"
  elm      | "elm"
  fir      | "fir"
  oak      | "oak"
  both     | "fir, oak"
}

type Step =
  | add_category(Word)
  | rename_category(u8, Word)
  | remove_category(u8)
  | add_trait(u8, Word)
  | rename_trait(u8, Word)
  | merge_trait(u8, u8)
  | remove_trait(u8)
  | allow_several(u8)
  | allow_one(u8)

type Steps = List<Step> where it.size <= 16

// What each word stands for. It's whatever was last given that name, or that was merged into.
data Meanings {
  categories: Map<Word, CategoryId> = Map(),
  traits: Map<(CategoryId, Word), TraitId> = Map(),
}

fn pick<T: Copy>(items: [T], number: u8) -> T? {
  if items.is_empty() { none } else { items[number % items.size] }
}

fn take_step(edit board: Board, edit meanings: Meanings, step: Step) {
  (categories, traits) = (copy board.catalog.categories, copy board.catalog.traits)
  match step {
    :add_category(word) => meanings.categories[word] = board.add_category(word.text)
    :rename_category(at, word) => if pick(categories, at) is some(category) {
      board.rename_category(category.id, word.text)
      meanings.categories[word] = category.id
    }
    :remove_category(at) => if pick(categories, at) is some(category) {
      board.remove_category(category.id)
      meanings.categories.retain((_, id) => id != category.id)
    }
    :add_trait(at, word) => if pick(categories, at) is some(category) {
      meanings.traits[(category.id, word)] = board.add_trait(category.id, word.text)
    }
    :rename_trait(at, word) => if pick(traits, at) is some(item) {
      board.rename_trait(item.id, word.text)
      meanings.traits[(item.category, word)] = item.id
    }
    :merge_trait(at, other) => if pick(traits, at) is some(item)
        and pick(board.catalog.traits_in(item.category), other) is some(into) {
      board.merge_trait(item.id, into.id)
      for key in meanings.traits.keys() {
        if meanings.traits[key] == item.id { meanings.traits[key] = into.id }
      }
    }
    :remove_trait(at) => if pick(traits, at) is some(item) {
      board.remove_trait(item.id)
      meanings.traits.retain((_, id) => id != item.id)
    }
    :allow_several(at) => if pick(categories, at) is some(category) {
      board.allow_several(category.id)
      _ = meanings.traits.swap_remove((category.id, :both))
      split = traits.first_where(it => it.category == category.id and it.name == Word.both.text)
        else return
      meanings.traits.retain((_, id) => id != split.id)
      for part in [Word.fir, Word.oak] {
        if meanings.traits.has((category.id, part)) { continue }
        made = board.catalog.trait_named(category.id, part.text) else panic("each part is made")
        meanings.traits[(category.id, part)] = made
      }
    }
    :allow_one(at) => if pick(categories, at) is some(category) { board.allow_one(category.id) }
  }
}

// Imports one person with this answer, and checks it against the meanings.
fn try_import(board: Board, meanings: Meanings, heading: Word, answer: Word) {
  var after = json.decode<Board>(json.encode(board))
  category = meanings.categories.get(heading)

  is_several = category is some(id) and board.catalog.allows_several(id)
  first_line = "Name,\"{heading.text.upper_ascii()}\""

  // Nothing but its heading can make an empty column a category.
  guesses = guess_purposes(read_sheet("{first_line}\nAnn,"), after.catalog)
  expect guesses[1]
    == if is_several {
      Purpose.several
    } else if category is none {
      Purpose.ignored
    } else {
      Purpose.category
    }

  sheet = read_sheet("{first_line}\nAnn,\"{answer.text.upper_ascii()}\"")
  _ = take_in(edit after, sheet, [:person, :category], Clock.now())
  words: List<Word> = if is_several and answer == :both { [:fir, :oak] } else { [answer] }
  known = words.filter_map(word => meanings.traits.get((try category, word)))
  added = after.catalog.traits[board.catalog.traits.size..]
  expect added.size == words.size - known.size
  expect after.roster.volunteers[0].profile.traits.sorted()
    == Set.of(known + added.map(it => it.id)).keys().sorted()
  if added.is_empty() { expect after.catalog == board.catalog }
  for it in added {
    expect it.category == (category else after.catalog.categories[board.catalog.categories.size].id)
  }
}

test "after any edits in Setup, an import reads each name as whatever last had it" (steps: Steps) {
  var board = Board(), meanings = Meanings {}
  start: List<Step> = [
    :add_category(:ash), :add_category(:elm), :add_trait(0, :ash), :add_trait(0, :elm),
    :add_trait(0, :fir), :add_trait(1, :ash), :add_trait(1, :both),
  ]
  for step in start + steps {
    before = copy board
    take_step(edit board, edit meanings, step) catch _ { expect board == before }
  }

  for heading in Word.all {
    for answer in Word.all { try_import(board, meanings, heading, answer) }
  }
}
