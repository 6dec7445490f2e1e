// The canvas, and the controls that lie over it.
import browser
import ../picture/layout
import ../picture/paint { Pen }
import ../picture/scene
import ./session

pub view Stage() {
  <div class="stage">
    <canvas role="img" aria-label="The wheat field" on.mount={await animate(element)}></canvas>
  </div>
}

fn animate(canvas: HTMLCanvasElement) {
  pen = canvas.get_context("2d") else return
  loop {
    now = await Window.next_frame()
    fit(canvas, pen)
    scene.draw(pen, session.game, now / 1000.0)
  }
}

// Gives the canvas a pixel for each of the screen's, so that it's sharp at any size.
fn fit(canvas: HTMLCanvasElement, pen: Pen) {
  pixels = (F64(canvas.client_width) * window.device_pixel_ratio).to_int_clamped(1, 2000)
  scale = F64(pixels) / layout.width
  if canvas.width != pixels {
    canvas.width = pixels
    canvas.height = (layout.height * scale).to_int_clamped(1, 4000)
  }

  pen.set_transform(scale, 0, 0, scale, 0, 0)
}
