// Snap the Peace Brittle: break a slab so that two feuding neighbors both get what they want.
import widgets/dialog { ConfirmDialog }
import widgets/tooltips { Tooltips }
import ./board { Board, Kitchen }
import ./cards { Card }
import ./controls { Controls }
import ./game
import ./party { Party }
import ./street { Note, Street }

view Page() {
  <div class="game light">
    <header class="masthead">
      <h1>"Snap the Peace Brittle"</h1>
      <Street/>
    </header>
    <main class="stage">
      <Kitchen/>
      <Note/>
      <Card side={:on_table}/>
      <Board/>
      <Card side={:overhang}/>
    </main>
    <Controls/>
    if game.is_party { <Party/> }
    <ConfirmDialog/>
    <Tooltips/>
  </div>
}
