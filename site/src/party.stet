// The ending, with everyone on the lane smiling at once.
import widgets/dialog { Dialog }
import ./lane
import ./neighbors { Neighbor }
import ./portrait { Portrait }
import ./show
import ./visits

pub view Party() {
  <Dialog class="party" aria-label="Street party" on.close={visits.end_party()}>
    <h2>"Peace on Brittle Lane"</h2>
    <div class="guests delighted">
      for who in Neighbor.all { <Portrait who={who} mood={1.0}/> }
    </div>
    <p>
      "All twelve feuds are over, and you earned {show.progress.lane_stars()} of {3 * lane.feud_count} stars. "
      "It can’t last, of course, so there’s more brittle on the stove."
    </p>
    <footer>
      <button on.click={visits.end_party()}>"Stay on the lane"</button>
      <button
        class="primary"
        autofocus
        on.click={
          visits.end_party()
          visits.open(show.progress.next_batch())
        }
      >
        "Pour a fresh batch"
      </button>
    </footer>
  </Dialog>
}
