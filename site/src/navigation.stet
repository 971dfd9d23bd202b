// Where the person is in the page.
import ./rules/catalog { Pair }
import ./rules/roster { VolunteerId }

pub table Screen | label: Str {
  coverage       | "Coverage"
  board          | "Board"
  gaps           | "Gaps"
  people         | "People"
  setup          | "Setup"
}

// Opening one dialog from another replaces it, so there's never a pile of them to close.
pub type Overlay =
  | pair(Pair)
  | person(VolunteerId)
  | editing(VolunteerId)
  | adding
  | importing
  | keeping
  | help

pub var screen = Screen.coverage
pub var overlay: Overlay? = none

pub fn show(next: Screen) { @screen = next }

pub fn open(next: Overlay) { @overlay = next }

pub fn close() { @overlay = none }
