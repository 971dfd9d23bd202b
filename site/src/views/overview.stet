// The first screen.
import ../navigation
import ../rules/roster { VolunteerId }
import ../state
import ./map { CoverageMap }
import ./suggested { Suggested }

pub view Overview() {
  var pointed_at: VolunteerId? = none
  live lit = state.plan.suggestions.first_where(it => it.person.id == @pointed_at)?.fills else []

  <div class="overview">
    <section class="panel chart">
      <hgroup>
        <h2>"Who's testing what"</h2>
        <p>
          "Each square is a pair of traits. Choose one to see its people, or to mark it impossible."
        </p>
      </hgroup>
      <CoverageMap
        planned={state.plan.suggestions.flat_map(it => it.fills)}
        lit={@lit}
        on.pick={navigation.open(:pair(value))}
      />
    </section>
    <Suggested on.point={@pointed_at = value}/>
  </div>
}
