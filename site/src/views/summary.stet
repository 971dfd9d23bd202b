// The figures that stay above every screen.
import ../navigation
import ../rules/coverage { Status }
import ../state

// More places than this are too many to count by eye.
const most_seats_drawn = 90

pub view Summary() {
  // A phone has no room to repeat them.
  <div class="summary" class.repeated={navigation.screen != :coverage}>
    <Confirmed/>
    <Places/>
  </div>
}

view Confirmed() {
  live total = state.tallies.size
  live confirmed = state.tallies.count(it => not it.status().is_gap)
  live counts = Status.all.map(status => (status, state.tallies.count(it => it.status() == status)))

  <section class="panel" id="confirmed" aria-label="Confirmed coverage">
    <p class="headline">
      if @total == 0 {
        <strong>"No pairs"</strong> " to test yet"
      } else {
        // This rounds down, so that it only says 100% when there's no gap.
        <strong>"{@confirmed * 100 / @total}% confirmed"</strong>
        " {@confirmed} of {@total.with_noun("pair", "pairs")} with an active tester"
      }
    </p>
    <div class="meter" aria-hidden="true">
      for (status, count) in @counts if count > 0 key status {
        <span class="is-{status.name}" style.flex-grow="{count}"></span>
      }
    </div>
    <ul class="parts">
      for (status, count) in @counts key status {
        <li class="is-{status.name}">"{status.label} " <b>"{count}"</b></li>
      }
    </ul>
  </section>
}

view Places() {
  live places = state.board.roster.places
  live active = state.board.roster.at_stage(:active).size
  live held = state.board.roster.places_held()
  live seats = max(@places, @held)

  <section class="panel" id="places" aria-label="Places">
    <p class="headline">
      if @held > @places {
        <strong class="danger">"{@held - @places} too many"</strong>
      } else {
        <strong>"{state.board.roster.free_places()} free"</strong>
      }
      " {@held} of {@places.with_noun("place", "places")} held"
    </p>
    if @seats <= most_seats_drawn {
      <div class="meter seats" aria-hidden="true">
        for seat in 0..@seats {
          <span
            class.is-covered={seat < @active}
            class.is-invited={@active <= seat < @held}
            class.over={seat >= @places}
          ></span>
        }
      </div>
    }
    <ul class="parts">
      <li class="is-covered">"Active " <b>"{@active}"</b></li>
      <li class="is-invited">"Invited " <b>"{@held - @active}"</b></li>
    </ul>
  </section>
}
