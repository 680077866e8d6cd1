// The bar of controls under the table.
import icons { Icon }
import widgets/dialog
import ./edge
import ./game
import ./history
import ./keys
import ./mode
import ./player
import ./show
import ./study
import ./visits

pub view Controls() {
  <footer class="controls" class.studying={mode.is_studying}>
    <Scratcher/>
    <Turner/>
    <div class="tool">
      <button class="side-button" disabled={not study.can_open} on.click={study.open_latest()}>
        <Icon name={icons.search}/>"Study"
      </button>
      if show.is_at_peace {
        <button class="side-button" on.click={visits.open(game.number)}>
          <Icon name={icons.refresh_cw}/>"Replay"
        </button>
      } else {
        <HintButton/>
      }
      <MainButton/>
    </div>
    if mode.is_studying { <StudyBar/> }
  </footer>
}

// This takes the place of the other controls, which keep their room so that the slab stays put.
view StudyBar() {
  <div class="study-bar" role="group" aria-label="Misses">
    <p>"Why not here? Tap any spot to ask."</p>
    <button class="side-button" aria-disabled={not study.has_earlier} on.click={study.step_by(-1)}>
      "Earlier"
    </button>
    <button class="side-button" aria-disabled={not study.has_later} on.click={study.step_by(1)}>
      "Later"
    </button>
    <button class="side-button" on.click={study.go_from_here()}>"Go from here"</button>
    <button class="primary main-button" on.click={study.close()}>"Done"</button>
  </div>
}

view Scratcher() {
  live scratch = game.current_try.scratch

  <div class="tool scratcher">
    <div class="gauge" class.used-up={@scratch.is_used_up()}>
      <span>"Scratch left " <b id="scratch-left">"{@scratch.length_left()} mm"</b></span>
      <div class="meter">
        <div style.width="{100 * @scratch.length_left() / @scratch.allowance}%"></div>
      </div>
    </div>
    <button
      class="icon"
      aria-label="Undo"
      data-tip="Undo"
      disabled={not history.can_undo}
      on.click={player.undo()}
    >
      <Icon name={icons.undo_2}/>
    </button>
    <button
      class="icon"
      aria-label="Wipe the scratch"
      data-tip="Wipe the scratch"
      disabled={not player.has_scratch}
      on.click={player.wipe()}
    >
      <Icon name={icons.eraser}/>
    </button>
    <button
      class="icon"
      aria-label="Move"
      data-tip="Move the scratch"
      aria-pressed={mode.is_moving}
      disabled={not player.has_scratch}
      on.click={player.toggle_move()}
    >
      <Icon name={icons.move}/>
    </button>
  </div>
}

view Turner() {
  live degrees = game.current_try.turn * edge.degrees_per_notch

  <div class="tool turner">
    <button
      class="icon"
      aria-label="Turn left"
      disabled={not game.current_try.is_whole()}
      on.click={player.turn_by(-1)}
    >
      <Icon name={icons.rotate_ccw}/>
    </button>
    <label class="gauge">
      <span>"Angle " <b id="angle">"{@degrees}°"</b></span>
      <input
        type="range"
        aria-label="Angle"
        disabled={not game.current_try.is_whole()}
        min="0"
        max={360 - edge.degrees_per_notch}
        step={edge.degrees_per_notch}
        value={@degrees}
        on.input={player.turn_to(edge.wrap(value / edge.degrees_per_notch))}
        // The slider keeps its arrows, even while Move is on.
        on.keydown={if keys.arrow_step(event) is not none { event.stop_propagation() }}
      />
    </label>
    <button
      class="icon"
      aria-label="Turn right"
      disabled={not game.current_try.is_whole()}
      on.click={player.turn_by(1)}
    >
      <Icon name={icons.rotate_cw}/>
    </button>
  </div>
}

view HintButton() {
  // A hint costs a star, so a slip of the finger shouldn't buy one.
  fn ask() {
    is_wanted = match game.current_try.help {
      :unaided => await dialog.confirm(
        "Show the angle?",
        detail: "You can then earn two stars at most.",
        accept: "Show the angle",
      )
      :shown_angle => await dialog.confirm(
        "Show the scratch too?",
        detail: "You can then earn one star.",
        accept: "Show the scratch",
      )
      :shown_scratch => true
    }

    if is_wanted { player.hint() }
  }

  <button class="side-button" disabled={show.is_in_suspense} on.click={await ask()}>
    <Icon name={icons.lightbulb}/>"Hint"
  </button>
}

// This is one button throughout, so that it keeps the keyboard's focus from one try to the next.
// It ignores the second half of a double click, which would otherwise spend a press.
view MainButton() {
  <button
    class="primary main-button"
    aria-disabled={show.is_in_suspense}
    on.click={if event.click_count < 2 { player.go_on() }}
  >
    if show.is_at_peace { "Next feud" } else if show.is_judged { "Try again" } else { "Press" }
  </button>
}
