// The active testers whose departure would leave a pair untested.
import avatar { Avatar }
import ../rules/roster { VolunteerId }
import ../state
import ./parts { ImpactBadge, NameButton, setup_of }

const shown_at_first = 3

pub view HardToLose(on.point: VolunteerId?) {
  var shows_all = false
  live people = state.ranked(:active).filter(it => not state.impact_of(it).is_empty())

  <section class="panel" id="hard-to-lose">
    <hgroup>
      <h2>"Hard to lose"</h2>
      <p>
        if @people.is_empty() {
          "No pair rests on one person."
        } else {
          "A pair goes untested if any of these people leaves."
        }
      </p>
    </hgroup>
    <ol class="people">
      for at, person in @people if @shows_all or at < shown_at_first {
        <li
          on.pointerenter={on.point(person.id)}
          on.pointerleave={on.point(none)}
          on.focusin={on.point(person.id)}
          on.focusout={on.point(none)}
        >
          <Avatar name={person.profile.name}/>
          <div class="who"><NameButton person={person}/><ImpactBadge person={person}/></div>
          <small>{setup_of(person)}</small>
        </li>
      }
    </ol>
    if @people.size > shown_at_first {
      <p>
        <button class="link" on.click={@shows_all = not @shows_all}>
          if @shows_all { "Show fewer" } else { "Show all {@people.size}" }
        </button>
      </p>
    }
  </section>
}
