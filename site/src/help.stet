import widgets/dialog { Dialog }
import widgets/shortcuts
import ./keys

pub view Help(on.close) {
  <Dialog class="help" aria-label="How to play" on.close={on.close()}>
    // With the focus on its last button, a long dialog would open at its end.
    <h2 tabindex="-1" autofocus>"How to play"</h2>
    <p>
      "Two neighbors will make up if the brittle breaks the way they both want. Each gets the piece on their own side."
    </p>
    <ol>
      <li><b>"Turn"</b> " the slab over the table’s edge by dragging the ring."</li>
      <li><b>"Scratch"</b> " it by dragging on the sugar. You only have so much scratch."</li>
      <li><b>"Press."</b> " If it goes wrong, try again from where you were."</li>
    </ol>
    <p>
      "Nearly had it? Choose "
      <b>"Move"</b>
      ", and drag anywhere on the slab to carry your whole scratch over, which uses none of it up. "
      "While it lies across a nut it may part there, and the rim bends it a little and then stops it. "
      "Moved clear, it has its shape again. Choose Move again to go on scratching."
    </p>
    <h3>"How it cracks"</h3>
    <p>
      "There’s no luck in it. The crack takes the cheapest way from rim to rim, along the honeycomb between the dotted lines. "
      "A scratch is five times as easy to crack as plain sugar, and a bubble ten. "
      "Everything is harder further from the edge, and nuts never break. "
      "If two ways are just as easy, it takes the one toward the table."
    </p>
    <p>"Make peace in two presses for three stars, or in five for two. Every slab can be done."</p>
    <h3>"Study a miss"</h3>
    <p>
      <b>"Study"</b> " shows your last ten misses, each with its crack in red, and costs no stars. "
      "Tap or drag on the slab to ask why the crack didn’t go there. "
      "The dashed blue line is the easiest way through that spot, and the note says how much harder it is. "
      <b>"Go from here"</b>
      " takes up that miss’s scratch and angle, and "
      <b>"Done"</b>
      " goes back to your own."
    </p>
    <h3>"Keys"</h3>
    <shortcuts.Sheet commands={keys.commands}/>
    <p>
      "To scratch, Tab to the slab. The arrows aim, finely with Shift, and Space marks each end of a line. In Study, Space picks a spot. With Move on, the arrows move the scratch."
    </p>
    <footer><button class="primary" on.click={on.close()}>"Got it"</button></footer>
  </Dialog>
}
