// Snap the Peace Brittle: break a slab so that two feuding neighbors both get what they want.
import icons { Icon }
import widgets/dialog { ConfirmDialog }
import widgets/tooltips { Tooltips }
import ./board { Board, Kitchen }
import ./cards { Card }
import ./controls { Controls }
import ./help { Help }
import ./keys
import ./party { Party }
import ./saving
import ./street { Note, Street }
import ./visits

view Page() {
  var is_helping = false

  <div class="game light" on.keydown={keys.press(event)}>
    <header class="masthead">
      <h1>"Snap the Peace Brittle"</h1>
      <Street/>
      <div class="tool">
        <button
          class="icon ghost"
          aria-label="Mute"
          data-tip={if saving.is_muted { "Sound is off" } else { "Sound is on" }}
          aria-pressed={saving.is_muted}
          on.click={saving.toggle_mute()}
        >
          <Icon name={if saving.is_muted { icons.volume_x } else { icons.volume_2 }}/>
        </button>
        <button
          class="icon ghost"
          aria-label="How to play"
          data-tip="How to play"
          on.click={@is_helping = true}
        >
          <Icon name={icons.circle_question_mark}/>
        </button>
      </div>
    </header>
    <main class="stage">
      <Kitchen/>
      <Note/>
      <Card side={:on_table}/>
      <Board/>
      <Card side={:overhang}/>
    </main>
    <Controls/>
    if visits.is_party { <Party/> }
    if @is_helping { <Help on.close={@is_helping = false}/> }
    <ConfirmDialog/>
    <Tooltips/>
  </div>
}
