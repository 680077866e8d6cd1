// The bar of controls under the table.
import icons { Icon }
import ./edge
import ./game

pub view Controls() {
  <footer class="controls">
    <Turner/>
  </footer>
}

view Turner() {
  live degrees = game.round.turn * edge.degrees_per_notch

  <div class="tool">
    <button class="icon" aria-label="Turn left" on.click={game.turn_by(-1)}>
      <Icon name={icons.rotate_ccw}/>
    </button>
    <label class="gauge">
      <span>"Angle " <b id="angle">"{@degrees}°"</b></span>
      <input
        type="range"
        aria-label="Angle"
        min="0"
        max={360 - edge.degrees_per_notch}
        step={edge.degrees_per_notch}
        value={@degrees}
        on.input={game.turn_to(edge.wrap(value / edge.degrees_per_notch))}
      />
    </label>
    <button class="icon" aria-label="Turn right" on.click={game.turn_by(1)}>
      <Icon name={icons.rotate_cw}/>
    </button>
  </div>
}
