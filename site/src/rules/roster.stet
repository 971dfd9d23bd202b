// The volunteers, the stage that each has reached, and the places that there are for them.
import json { Json }
import ./catalog { Pair, TraitId }

pub type VolunteerId = Int
pub type Places = Int where it >= 0, "Enter a whole number, 0 or more."

// Declining is a stage of its own, so that nobody can both have declined and be waiting.
pub table Stage | label: Str   | holds_place: Bool {
  waiting       | "Waiting"    | false
  invited       | "Invited"    | true
  active        | "Active"     | true
  quiet         | "Gone quiet" | false
  declined      | "Declined"   | false
}

// What a person has told us. They have a trait for each answer that they gave.
pub data Profile { name: Text, email: Text = "", note: Text = "", traits: List<TraitId> = [] }

// `struck` has the pairs that don't count for them, although they have both traits.
pub data Volunteer {
  key id: VolunteerId,
  profile: Profile,
  stage: Stage,
  since: Moment,
  struck: List<Pair> = [],
}

pub fn Volunteer.has_both(self, pair: Pair) -> Bool {
  claim result == every id in [pair.low, pair.high] { @profile.traits.has(id) }

  @profile.traits.has(pair.low) and @profile.traits.has(pair.high)
}

pub fn Volunteer.covers(self, pair: Pair) -> Bool {
  claim result
    == (not @struck.has(pair) and every id in [pair.low, pair.high] { @profile.traits.has(id) })

  @has_both(pair) and not @struck.has(pair)
}

// A strike goes when either of its traits does.
pub fn Volunteer.with_profile(self, profile: Profile) -> Volunteer {
  claim result == Volunteer { ..self, profile, struck: result.struck }
  claim every pair: Pair {
    result.struck.has(pair) == (@struck.has(pair) and result.has_both(pair))
  }

  struck = @struck.filter(pair => profile.traits.has(pair.low) and profile.traits.has(pair.high))
  Volunteer { ..self, profile, struck }
}

// No strike names a trait that the card lacks.
spec fn Volunteer.has_struck_traits(self) -> Bool { @struck.all(pair => @has_both(pair)) }

// What merging `id` into `into` does to a card.
pub spec fn is_merged(before: Volunteer, id: TraitId, into: TraitId, after: Volunteer) -> Bool {
  (had, has) = (before.profile.traits, after.profile.traits)

  // Someone who had both has the kept one once.
  has
      == (if had.has(into) {
        had.filter(it => it != id)
      } else {
        had.map(it => if it == id { into } else { it })
      })
    and (every it: TraitId {
      has.has(it) == (it != id and (had.has(it) or (it == into and had.has(id))))
    })
    and has.all_distinct(it => it)
    and after.has_struck_traits()
    // Its pair is struck only if it was under each of the two that they had.
    and (every other in has {
      if other != into and has.has(into) {
        after.struck.has(Pair(into, other))
          == [id, into].all(it => before.struck.has(Pair(it, other)) or not had.has(it))
      }
    })
    and every pair: Pair {
      pair.has(into) or pair.has(id) or after.struck.has(pair) == before.struck.has(pair)
    }
}

fn Volunteer.merge_trait(edit self, id: TraitId, into: TraitId) {
  proved require id != into and @has_struck_traits() and @profile.traits.all_distinct(it => it)
  claim is_merged(old self, id, into, self)

  if not @profile.traits.has(id) { return }
  had_both = @profile.traits.has(into)
  still_struck = @profile.traits.filter(other => {
    other != id
      and @struck.has(Pair(id, other))
      and (not had_both or @struck.has(Pair(into, other)))
  })

  @struck.retain(pair => not pair.has(id) and not pair.has(into))
  @struck += still_struck.map(other => Pair(into, other))
  @profile.traits = if had_both {
    @profile.traits.filter(it => it != id)
  } else {
    @profile.traits.map(it => if it == id { into } else { it })
  }
}

fn Volunteer.enter(edit self, stage: Stage, now: Moment) {
  @stage = stage
  @since = now
}

pub type Roster {
  pub places: Places = 30,
  pub readonly volunteers: List<Volunteer> = [],
  next_id: Int = 1,
}
  // allow(slow-guard): A roster has hundreds of people, and this only compares numbers.
  claim every later in 0..@volunteers.size {
    every earlier in 0..later { @volunteers[earlier].id != @volunteers[later].id }
  }
  claim every volunteer in @volunteers { volunteer.id < @next_id }
  // A refusal is only forgotten by moving or removing that card.
  claim every method except [move, remove] { keeps_refusals(old @volunteers, @volunteers) }

pub spec fn keeps_refusals(before: [Volunteer], after: [Volunteer]) -> Bool {
  every at, it in before {
    if it.stage == :declined {
      at < after.size and after[at].id == it.id and after[at].stage == :declined
    }
  }
}

// A strike stays for just as long as its card has both traits, and none is added.
pub spec fn keeps_strikes(before: [Volunteer], after: [Volunteer]) -> Bool {
  before.size <= after.size and every at, card in after {
    every pair: Pair {
      card.struck.has(pair)
        == (at < before.size and before[at].struck.has(pair) and card.has_both(pair))
    }
  }
}

pub Roster is Json

pub fn Roster.new() -> Roster { Roster {} }

pub fn Roster.get(self, id: VolunteerId) -> Volunteer? {
  @volunteers.first_where(it => it.id == id)
}

pub fn Roster.at_stage(self, stage: Stage) -> List<Volunteer> {
  @volunteers.filter(it => it.stage == stage)
}

pub fn Roster.places_held(self) -> Size {
  claim result == @volunteers.count(it => it.stage is :active | :invited)

  @volunteers.count(it => it.stage.holds_place)
}

pub fn Roster.free_places(self) -> Int {
  claim result == max(0, @places - @volunteers.count(it => it.stage is :active | :invited))

  max(0, @places - @places_held())
}

pub fn Roster.add(edit self, profile: Profile, stage: Stage, now: Moment) {
  claim @volunteers.size == old @volunteers.size + 1
  claim every at, before in old @volunteers { @volunteers[at] == before }
  claim @volunteers.last() is some(added) and added.profile == profile and added.stage == stage

  @volunteers.push(Volunteer { id: @next_id, profile, stage, since: now })
  @next_id += 1
}

pub fn Roster.update(edit self, id: VolunteerId, profile: Profile) {
  claim @volunteers.size == old @volunteers.size
  claim every at, before in old @volunteers {
    @volunteers[at] == if before.id == id { before.with_profile(profile) } else { before }
  }

  found = @volunteers.find_where(it => it.id == id) else return
  @volunteers[found] = @volunteers[found].with_profile(profile)
}

// Another tab may have just taken one of the traits off the card, and then there's nothing to
// strike.
pub fn Roster.set_struck(edit self, id: VolunteerId, pair: Pair, is_struck: Bool) {
  found = @volunteers.find_where(it => it.id == id) else return
  edit person = @volunteers[found]
  if not is_struck {
    person.struck.retain(it => it != pair)
  } else if person.covers(pair) {
    person.struck.push(pair)
  }
}

pub fn Roster.remove(edit self, id: VolunteerId) {
  claim every it: Volunteer {
    @volunteers.has(it) == ((old @volunteers).has(it) and it.id != id)
  }

  found = @volunteers.find_where(it => it.id == id) else return
  _ = @volunteers.remove(found)
}

// Passes each person's traits through `revise`.
pub fn Roster.revise_traits(edit self, revise: pure fn([TraitId]) -> List<TraitId>) {
  claim @volunteers.size == old @volunteers.size
  claim every at, before in old @volunteers {
    @volunteers[at]
      == before.with_profile(Profile { ..before.profile, traits: revise(before.profile.traits) })
  }

  for edit it in @volunteers {
    it = it.with_profile(Profile { ..it.profile, traits: revise(it.profile.traits) })
  }
}

pub fn Roster.merge_trait(edit self, id: TraitId, into: TraitId) {
  proved require id != into and every it in @volunteers {
    it.has_struck_traits() and it.profile.traits.all_distinct(held => held)
  }

  claim @volunteers.size == old @volunteers.size
  claim every at, before in old @volunteers { is_merged(before, id, into, @volunteers[at]) }

  for edit it in @volunteers { it.merge_trait(id, into) }
}

// Someone who has declined has to volunteer again before anything else can happen to them.
pub fn can_move(from: Stage, to: Stage) -> Bool {
  from != to and (from != :declined or to == :waiting)
}

// A move by hand records what has happened, so it's allowed even when every place is held.
pub fn Roster.move(edit self, id: VolunteerId, to: Stage, now: Moment) {
  claim @volunteers.size == old @volunteers.size

  // Only this card's stage and date can change, and only a move to Waiting takes back a refusal.
  claim every at, before in old @volunteers {
    moves = before.id == id and before.stage != to and (before.stage != :declined or to == :waiting)
    @volunteers[at] == if moves { Volunteer { ..before, stage: to, since: now } } else { before }
  }

  found = @volunteers.find_where(it => it.id == id) else return
  if can_move(@volunteers[found].stage, to) { @volunteers[found].enter(to, now) }
}

// Acts on suggestions. The board may have changed since they were shown, as in another tab, so
// this passes over anyone who's no longer waiting, and stops when the places run out.
pub fn Roster.invite(edit self, ids: [VolunteerId], now: Moment) {
  claim @places_held() <= max(@places, old @places_held())
  claim @volunteers.size == old @volunteers.size
  claim every at, before in old @volunteers {
    if before.stage != :waiting or not ids.has(before.id) { @volunteers[at] == before }
  }

  // An invitation is all that can happen to anyone, so it never confirms a pair.
  claim every at, before in old @volunteers {
    @volunteers[at] == before
      or @volunteers[at] == Volunteer { ..before, stage: :invited, since: now }
  }

  // Someone who's asked for is only left waiting if the places ran out before their turn.
  claim every turn, id in ids {
    if turn < old @free_places() or @free_places() > 0 {
      every it in @volunteers { not (it.id == id and it.stage == :waiting) }
    }
  }

  claim @places == old @places

  for done, id in ids {
    invariant @places_held() <= old @places_held() + done

    found = @volunteers.find_where(it => it.id == id and it.stage == :waiting) else continue
    if @free_places() == 0 { return }
    @volunteers[found].enter(:invited, now)
  }
}
