// The first screen.
import ./map { CoverageMap }

pub view Overview() {
  <div class="overview">
    <section class="panel chart">
      <hgroup>
        <h2>"Who's testing what"</h2>
        <p>
          "Each square is a pair of traits. Choose one to see its people, or to mark it impossible."
        </p>
      </hgroup>
      <CoverageMap/>
    </section>
  </div>
}
