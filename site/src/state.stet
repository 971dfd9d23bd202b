// The board that's saved in this browser, and all that follows from it.
import ./rules/board { Board }
import ./rules/catalog { Pair }
import ./rules/coverage
import ./rules/impact
import ./rules/roster { Stage, Volunteer, VolunteerId }
import ./rules/sample { sample_board }
import ./rules/shortlist { Shortlist }

import storage
import extra/undo { History }
import widgets/dialog
import widgets/toasts

pub const board_key = "board"

var sample = sample_board(Clock.now())
live saved = storage.slot(board_key, @sample, on.outside_change: forget_history())
var history = History<Board>.new(max_steps: 100)

// The people to leave out of the suggestions until the page is next opened. Each has their name,
// since an id can pass to someone else after an undo, or when the board is replaced.
var skips: List<(VolunteerId, Text)> = []

pub live board = @saved.value
pub live is_unreadable = @saved.is_unreadable
pub live tallies = coverage.tally(@board)
pub live tally_of = Map.of(@tallies, it => (it.pair, it))
pub live can_undo = @history.can_undo()
pub live can_redo = @history.can_redo()

pub live skipped = @board.roster.at_stage(:waiting)
  .filter(it => @skips.has((it.id, it.profile.name)) and not is_pinned(it))
  .map(it => it.id)

// A pin ends a skip for good, whichever tab it's made in.
task end_skips {
  restart on @board.pins

  @skips.retain(((id, _)) => not @board.pins.has(id))
}

// Each list of suggestions follows from the one before, so that an invitation doesn't upset it.
var last_shortlist = Shortlist(@board, @skipped)
live shortlist = @last_shortlist.follow(@board, @skipped)
pub live plan = @shortlist.plan()
live impacts = impact.impacts(@board)

task remember_shortlist {
  restart on @shortlist

  @last_shortlist = @shortlist
}

pub fn impact_of(person: Volunteer) -> List<Pair> { @impacts.get(person.id) else [] }

// The people at a stage, with the suggested ones first, and then those who matter most.
pub fn ranked(stage: Stage) -> List<Volunteer> {
  ids = @plan.ids()
  @board.roster.at_stage(stage).sorted_by(it => (not ids.has(it.id), -impact_of(it).size))
}

pub fn move(person: Volunteer, to: Stage) {
  (id, now) = (person.id, Clock.now())
  overfills = to.holds_place and not person.stage.holds_place and @board.roster.free_places() == 0
  warning = if overfills { ", though no place was free" } else { "" }
  change("Moved {person.profile.name} to {to.label}{warning}.", it => it.move(id, to, now))
}

pub fn set_impossible(pair: Pair, is_impossible: Bool) {
  verdict = if is_impossible { "impossible" } else { "possible" }
  change(
    "Marked {@board.catalog.describe(pair)} {verdict}.",
    it => it.set_impossible(pair, is_impossible),
  )
}

pub fn is_pinned(person: Volunteer) -> Bool { @board.pins.has(person.id) }

pub fn set_pinned(person: Volunteer, is_wanted: Bool) {
  (id, verb) = (person.id, if is_wanted { "Pinned" } else { "Unpinned" })
  change("{verb} {person.profile.name}.", it => it.set_pinned(id, is_wanted))
}

pub fn skip(person: Volunteer) { @skips.push((person.id, person.profile.name)) }

pub fn forget_skips() { @skips = [] }

// Takes in what another tab has only just saved, which this one may not have heard of yet.
pub fn catch_up() { @saved.read_again() }

// Erases a save that couldn't be read. Any changes on the screen weren't saved anywhere while it
// was there, so they take its place.
pub fn erase_unreadable() {
  shown = copy @saved.found
  _ = Storage.set(:local, board_key, none)
  if shown is some(unsaved) { @saved.set(unsaved) }
}

// Asks before a change. A yes only counts for the board that the person was asked about.
pub fn confirm(title: Str, detail: Str, accept: Str, is_destructive: Bool = true) -> Bool {
  asked_about = copy @board
  if not await dialog.confirm(
    title,
    detail: detail,
    accept: accept,
    is_destructive: is_destructive,
  ) {
    return false
  }

  catch_up()
  if @board == asked_about { return true }
  toasts.show("The board changed while you were deciding, so nothing was done.", kind: :error)
  false
}

// Every change to the board comes through here. `news` says what was done.
pub fn change<E>(news: Str, make_change: pure fn(edit Board) fails E) fails E {
  (before, after) = @saved.change(it => {
    original = copy it
    make_change(edit it)
    (original, copy it)
  })

  if before == after { return }
  @history.record(before)
  offer_undo(news)
}

// Only the latest change has a toast, so that its button can't undo a different one.
action offer_undo(news: Text) {
  restart if running

  if await toasts.show_with_button(news, "Undo", duration: 6s) { undo() }
}

pub fn undo() { travel(is_back: true) }

pub fn redo() { travel(is_back: false) }

fn travel(is_back: Bool) {
  // If another tab has only just saved, this clears the history before it can erase that work.
  catch_up()
  var version = copy @board
  has_moved = if is_back { @history.undo(edit version) } else { @history.redo(edit version) }
  if has_moved { @saved.set(version) }
  offer_undo.stop()
}

fn forget_history() {
  @history.clear()
  offer_undo.stop()
}
