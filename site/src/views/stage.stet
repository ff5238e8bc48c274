// The canvas, and the loop that paints it.
import browser
import ./bay_in_words { BayInWords }
import ./pumps { Pumps }
import ../picture/facts { Facts }
import ../picture/layout { Layout, Point }
import ../picture/motion { Motion }
import ../picture/scene
import ../state/game
import ../state/gesture
import ../state/selection

var layout = Layout { width: 800.0, height: 700.0 }

live facts = Facts {
  layout: @layout,
  night: game.night,
  traced: selection.jellies,
  is_word: selection.haul is not none,
  forecast: selection.forecast,
  is_stormy: game.shift.tide == :storm and not game.is_over,
}

fn animate(canvas: HTMLCanvasElement) {
  pen = canvas.get_context("2d") else return
  var motion = Motion()
  var last_frame = await Window.next_frame()
  loop {
    now = await Window.next_frame()
    pixel_ratio = fit(canvas)
    if Window.matches_media("(prefers-reduced-motion: reduce)") {
      motion.settle(@facts)
    } else {
      motion.advance(@facts, (now - last_frame) / 1000.0)
    }

    scene.draw(pen, pixel_ratio, @facts, motion)
    last_frame = now
  }
}

// Gives the canvas as many pixels as it covers, and returns how many there are to a CSS pixel.
// More than two would cost frames and hardly show.
fn fit(canvas: HTMLCanvasElement) -> F64 {
  measured = Layout { width: F64(canvas.client_width), height: F64(canvas.client_height) }
  if measured != @layout { @layout = measured }

  pixel_ratio = min(window.device_pixel_ratio, 2.0)
  width = (measured.width * pixel_ratio).to_int_clamped(1, 16_000)
  height = (measured.height * pixel_ratio).to_int_clamped(1, 16_000)
  if canvas.width != width { canvas.width = width }
  if canvas.height != height { canvas.height = height }
  pixel_ratio
}

fn point_of(event: PointerEvent) -> Point {
  Layout { width: event.width, height: event.height }.from_pixels(Point { x: event.x, y: event.y })
}

pub view Stage() {
  <div class="stage">
    <canvas
      id="bay"
      role="img"
      tabindex="-1"
      aria-label="The bay"
      aria-describedby="bay-in-words"
      on.mount={await animate(element)}
      on.pointerdown={if event.button == 0 { gesture.begin(event.id, point_of(event)) }}
      on.pointermove={gesture.move(event.id, point_of(event))}
      on.pointerup={gesture.end(event.id)}
      on.pointercancel={gesture.cancel(event.id)}
    ></canvas>
    <Pumps layout={@layout}/>
    <BayInWords/>
  </div>
}
