// Where the person is in the page.
import ./rules/catalog { Pair }
import ./rules/roster { VolunteerId }

// Opening one dialog from another replaces it, so there's never a pile of them to close.
pub type Overlay = pair(Pair) | person(VolunteerId)

pub var overlay: Overlay? = none

pub fn open(next: Overlay) { @overlay = next }

pub fn close() { @overlay = none }
