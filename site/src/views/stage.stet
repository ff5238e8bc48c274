// The canvas, and the loop that paints it.
import browser
import ../picture/layout { Layout }
import ../picture/motion { Motion }
import ../picture/scene
import ../state/game

var layout = Layout { width: 800.0, height: 700.0 }

fn animate(canvas: HTMLCanvasElement) {
  pen = canvas.get_context("2d") else return
  var motion = Motion()
  var last_frame = await Window.next_frame()
  loop {
    now = await Window.next_frame()
    pixel_ratio = fit(canvas)
    motion.advance(game.night, @layout, (now - last_frame) / 1000.0)
    scene.draw(pen, @layout, pixel_ratio, motion)
    last_frame = now
  }
}

// Gives the canvas as many pixels as it covers, and returns how many there are to a CSS pixel.
// More than two would cost frames and hardly show.
fn fit(canvas: HTMLCanvasElement) -> F64 {
  measured = Layout { width: F64(canvas.client_width), height: F64(canvas.client_height) }
  if measured != @layout { @layout = measured }

  pixel_ratio = min(window.device_pixel_ratio, 2.0)
  width = (measured.width * pixel_ratio).to_int_clamped(1, 16_000)
  height = (measured.height * pixel_ratio).to_int_clamped(1, 16_000)
  if canvas.width != width { canvas.width = width }
  if canvas.height != height { canvas.height = height }
  pixel_ratio
}

pub view Stage() {
  <div class="stage">
    <canvas id="bay" role="img" aria-label="The bay" on.mount={await animate(element)}></canvas>
  </div>
}
