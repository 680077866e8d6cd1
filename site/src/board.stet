// The canvases, and what the pointer does on them.
import browser
import ./game
import ./paint/kitchen
import ./paint/tools { Pen }
import ./paint/scene

pub view Kitchen() {
  <canvas
    class="kitchen"
    width="2200"
    height="1200"
    aria-hidden="true"
    on.mount={if element.get_context("2d") is some(pen) { kitchen.paint(pen) }}
  ></canvas>
}

pub view Board() {
  var pen: Pen? = none

  task repaint {
    restart on @pen is none, game.angle

    if @pen is some(pen) { scene.paint(pen, game.round, game.angle) }
  }

  <div class="board">
    <canvas
      id="slab"
      width={scene.width * scene.pixels_per_mm}
      height={scene.height * scene.pixels_per_mm}
      role="img"
      aria-label="The slab"
      on.mount={@pen = element.get_context("2d")}
    ></canvas>
  </div>
}
