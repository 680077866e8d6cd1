// The canvases, and what the pointer does on them.
import browser
import ./game
import ./glide
import ./hand
import ./keys
import ./mode { Mode }
import ./paint/guides
import ./paint/kitchen
import ./paint/scene
import ./paint/tools { Pen }
import ./show
import ./study
import ./vector { Vector }

// A browser that resets its graphics gives each canvas back blank.
fn keep_kitchen_painted(canvas: HTMLCanvasElement) {
  pen = canvas.get_context("2d") else return
  kitchen.paint(pen)
  canvas.on_contextrestored(_ => kitchen.paint(pen))
}

pub view Kitchen() {
  <canvas
    class="kitchen"
    width="2200"
    height="1200"
    aria-hidden="true"
    on.mount={keep_kitchen_painted(element)}
  ></canvas>
}

fn board_point(event: PointerEvent) -> Vector {
  from_center = Vector { x: event.x - event.width / 2.0, y: event.y - event.height / 2.0 }
  from_center * (scene.width / event.width)
}

fn press_key(event: KeyEvent) {
  if event.ctrl or event.alt or event.meta { return }
  match event.key {
    " " => if not event.repeat { hand.mark_or_scratch() }
    "Escape" => hand.put_aim_away()
    else => hand.move_aim(keys.arrow_step(event) else return)
  }

  event.prevent_default()
}

table arrows_do(current: Mode) -> Str {
  :scratching     => "aim, and Space starts and ends a scratch"
  :moving         => "move the scratch"
  :studying(_, _) => "aim, and Space picks a spot"
}

pub view Board() {
  var pen: Pen? = none
  var pixel_width = 0
  var graphics_resets = 0
  var is_over_slab = false

  // Only the pointer that took hold counts, so a stray finger can't spoil a scratch.
  var pointer: Int? = none

  // The canvas has a pixel for each of the screen's, however large it's shown.
  fn attach(canvas: HTMLCanvasElement) {
    @pen = canvas.get_context("2d")
    canvas.on_contextrestored(_ => @graphics_resets += 1)
    ResizeObserver(_ => {
      pixels = (F64(canvas.client_width) * window.device_pixel_ratio).to_int_clamped(1, 2400)
      if pixels == @pixel_width { return }
      canvas.width = pixels
      canvas.height = (F64(pixels) * scene.height / scene.width).round()
      @pixel_width = pixels
    }).observe(canvas)
  }

  fn pointer_down(event: PointerEvent) {
    if event.button != 0 or @pointer is some(other) and other != event.id { return }
    @pointer = event.id
    hand.take_hold(board_point(event))
  }

  fn pointer_move(event: PointerEvent) {
    if @pointer == some(event.id) { hand.drag_to(board_point(event)) }
    if @pointer is none { @is_over_slab = hand.is_for_scratching(board_point(event)) }
  }

  fn pointer_up(event: PointerEvent) {
    if @pointer != some(event.id) { return }
    @pointer = none
    hand.let_go()
  }

  task repaint {
    restart on @pixel_width,
      @graphics_resets,
      game.number,
      game.current_try.presses,
      hand.aim,
      hand.mark,
      glide.angle,
      show.seconds,
      game.current_try.scratch,
      game.current_try.is_whole(),
      mode.studied_miss?.press,
      mode.studied_spot

    brush = @pen else return
    if mode.current is :studying(miss, spot) {
      scene.paint_study(brush, miss, spot, study.reason, glide.angle)
    } else {
      scene.paint(brush, game.current_try, glide.angle, show.seconds)
    }

    if game.current_try.is_whole() and hand.aim is some(aim) {
      guides.paint_aim(brush, aim, hand.mark)
    }
  }

  <div class="board">
    <canvas
      id="slab"
      role="application"
      aria-label="The slab. The arrow keys {arrows_do(mode.current)}."
      tabindex="0"
      on.keydown={press_key(event)}
      on.blur={hand.put_aim_away()}
      class.turning={game.current_try.is_whole() and not @is_over_slab}
      class.scratching={game.current_try.is_whole() and @is_over_slab}
      class.moving={mode.is_moving}
      class.studying={mode.is_studying}
      class.used-up={game.current_try.scratch.is_used_up()}
      on.pointerdown={pointer_down(event)}
      on.pointermove={pointer_move(event)}
      on.pointerup={pointer_up(event)}
      on.pointercancel={pointer_up(event)}
      on.lostpointercapture={pointer_up(event)}
      // Else Chromium takes a flick for a fling, though nothing scrolls, and the next tap only
      // stops it.
      on.touchmove={event.prevent_default()}
      on.mount={attach(element)}
    ></canvas>
  </div>
}
