// The ending, with everyone on the lane smiling at once.
import widgets/dialog { Dialog }
import ./game
import ./lane
import ./neighbors { Neighbor }
import ./portrait { Portrait }
import ./show

pub view Party() {
  <Dialog class="party" aria-label="Street party" on.close={game.end_party()}>
    <h2>"Peace on Brittle Lane"</h2>
    <div class="guests delighted">
      for who in Neighbor.all { <Portrait who={who} mood={1.0}/> }
    </div>
    <p>
      "All twelve feuds are over, and you earned {show.progress.lane_stars()} of {3 * lane.feud_count} stars. "
      "It can’t last, of course, so there’s more brittle on the stove."
    </p>
    <footer>
      <button on.click={game.end_party()}>"Stay on the lane"</button>
      <button
        class="primary"
        autofocus
        on.click={
          game.end_party()
          game.open(show.progress.next_batch())
        }
      >
        "Pour a fresh batch"
      </button>
    </footer>
  </Dialog>
}
