// The hedge and the finished patches are slow to draw and seldom change, so they're kept on a
// canvas of their own, and copied into each frame.
import browser
import ../rules/harvest { Harvest }
import ./landscape
import ./layout
import ./paint { Pen, fit }
import ./patchwork { Patch }

// `canvas` is never shown, and `harvests` are the ones that were last painted on it.
pub type Quilt { canvas: HTMLCanvasElement, harvests: List<Harvest> = [] }

pub fn Quilt.new() -> Quilt { Quilt { canvas: document.create_element("canvas") } }

pub fn Quilt.draw(edit self, pen: Pen, patches: [Patch]) {
  own_pen = @canvas.get_context("2d") else return
  harvests = patches.map(patch => patch.harvest)
  if is_blank(own_pen) or @canvas.width != pen.canvas.width or @harvests != harvests {
    paint_quilt(own_pen, pen.canvas.width, patches)
    @harvests = harvests
  }

  pen.draw_image(@canvas, 0, 0, layout.width, layout.height)
}

// A browser may wipe a canvas at any time, as when its GPU is reset. Its pen then goes back to a
// new one's settings, without the round caps that `fit` gave it.
fn is_blank(pen: Pen) -> Bool { pen.line_cap != :round }

fn paint_quilt(pen: Pen, pixels: Int, patches: [Patch]) {
  fit(pen, pixels)
  pen.clear_rect(0, 0, layout.width, layout.height)
  for i, patch in patches { patchwork.draw_cloth(pen, patch, i, 1.0) }
  landscape.draw_hedge(pen)
}
