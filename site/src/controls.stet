// The bar of controls under the table.
import icons { Icon }
import ./edge
import ./game

pub view Controls() {
  <footer class="controls">
    <Scratcher/>
    <Turner/>
    <MainButton/>
  </footer>
}

view Scratcher() {
  live scratch = game.round.scratch

  <div class="tool">
    <div class="gauge" class.used-up={@scratch.is_used_up()}>
      <span>"Scratch left " <b id="scratch-left">"{@scratch.length_left()} mm"</b></span>
      <div class="meter">
        <div style.width="{100 * @scratch.length_left() / @scratch.allowance}%"></div>
      </div>
    </div>
    <button
      class="icon"
      aria-label="Undo"
      data-tip="Undo"
      disabled={not game.can_undo}
      on.click={game.undo_scratch()}
    >
      <Icon name={icons.undo_2}/>
    </button>
    <button
      class="icon"
      aria-label="Wipe the scratch"
      data-tip="Wipe the scratch"
      disabled={@scratch.length() == 0 or not game.round.is_whole()}
      on.click={game.wipe()}
    >
      <Icon name={icons.eraser}/>
    </button>
  </div>
}

view Turner() {
  live degrees = game.round.turn * edge.degrees_per_notch

  <div class="tool">
    <button
      class="icon"
      aria-label="Turn left"
      disabled={not game.round.is_whole()}
      on.click={game.turn_by(-1)}
    >
      <Icon name={icons.rotate_ccw}/>
    </button>
    <label class="gauge">
      <span>"Angle " <b id="angle">"{@degrees}°"</b></span>
      <input
        type="range"
        aria-label="Angle"
        disabled={not game.round.is_whole()}
        min="0"
        max={360 - edge.degrees_per_notch}
        step={edge.degrees_per_notch}
        value={@degrees}
        on.input={game.turn_to(edge.wrap(value / edge.degrees_per_notch))}
      />
    </label>
    <button
      class="icon"
      aria-label="Turn right"
      disabled={not game.round.is_whole()}
      on.click={game.turn_by(1)}
    >
      <Icon name={icons.rotate_cw}/>
    </button>
  </div>
}

// This is one button throughout, so that it keeps the keyboard's focus from one try to the next.
view MainButton() {
  live is_waiting = not game.round.is_whole() and not game.is_judged

  <button
    class="primary main-button"
    aria-disabled={@is_waiting}
    on.click={if game.is_judged { game.try_again() } else { game.press() }}
  >
    if game.is_judged { "Try again" } else { "Press" }
  </button>
}
