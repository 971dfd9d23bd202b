// The volunteers' ids count from 1.
fn roster_of(stages: [Stage], places: Places) -> Roster {
  var roster = Roster { places }
  for stage in stages { roster.add(Profile { name: "Someone" }, stage, Clock.now()) }

  roster
}

fn stages_in(roster: Roster) -> List<Stage> { roster.volunteers.map(it => it.stage) }

test "active and invited people hold a place, and nobody else does" {
  expect roster_of(Stage.all, 5).free_places() == 3
  expect roster_of(Stage.all, 1).free_places() == 0
}

test "someone who has declined can only go back to waiting" {
  to = each(Stage.invited, Stage.active, Stage.quiet)
  var roster = roster_of([:declined], 5)
  roster.move(1, to, Clock.now())
  expect stages_in(roster) == [:declined]
  roster.move(1, :waiting, Clock.now())
  expect stages_in(roster) == [:waiting]
}

test "a move is dated, and repeating it keeps the first date" {
  var roster = roster_of([:waiting], 5)
  first = Clock.now() + 1h
  roster.move(1, :active, first)
  roster.move(1, :active, first + 1h)
  expect roster.volunteers[0].since == first
}

test "stale suggestions neither overfill the board nor reach someone who has since declined" {
  var roster = roster_of([:active, :declined, :waiting, :waiting, :waiting], 3)
  roster.invite([2, 99, 3, 3, 1, 5, 4], Clock.now())
  expect stages_in(roster) == [:active, :declined, :invited, :waiting, :invited]
}

test "an invitation is dated, and changes nothing else on the card" {
  var roster = roster_of([:waiting, :waiting], 5)
  (before, now) = (copy roster.volunteers, Clock.now() + 1h)
  roster.invite([2], now)
  expect roster.volunteers == [before[0], Volunteer { ..before[1], stage: :invited, since: now }]
}
