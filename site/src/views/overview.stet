// The first screen.
import ../navigation
import ../rules/catalog { Pair }
import ../rules/roster { VolunteerId }
import ../state
import ./hard_to_lose { HardToLose }
import ./map { CoverageMap }
import ./suggested { Suggested }

// The pairs that a person's badge counts, in either of the two lists.
fn pairs_behind(id: VolunteerId) -> List<Pair> {
  if state.board.roster.get(id) is some(person) and person.stage == :active {
    return state.impact_of(person)
  }

  state.plan.suggestions.first_where(it => it.person.id == id)?.fills else []
}

pub view Overview() {
  var pointed_at: VolunteerId? = none
  live lit = if @pointed_at is some(id) { pairs_behind(id) } else { [] }

  <div class="overview">
    <section class="panel chart" on.pointerenter={@pointed_at = none}>
      <hgroup>
        <h2>"Who's testing what"</h2>
        <p>
          "Each square is a pair of traits. Choose one to see its people, or to mark it impossible."
        </p>
      </hgroup>
      <CoverageMap
        planned={state.plan.suggestions.flat_map(it => it.fills)}
        lit={@lit}
        on.pick={navigation.open(:pair(value))}
      />
    </section>
    <div class="lists">
      <Suggested on.point={@pointed_at = value}/>
      <HardToLose on.point={@pointed_at = value}/>
    </div>
  </div>
}
