// Snap the Peace Brittle: break a slab so that two feuding neighbors both get what they want.
import widgets/tooltips { Tooltips }
import ./board { Board, Kitchen }
import ./cards { Card }
import ./controls { Controls }

view Page() {
  <div class="game light">
    <header class="masthead"><h1>"Snap the Peace Brittle"</h1></header>
    <main class="stage">
      <Kitchen/>
      <Card side={:on_table}/>
      <Board/>
      <Card side={:overhang}/>
    </main>
    <Controls/>
    <Tooltips/>
  </div>
}
