// The hedge and the finished patches are slow to draw and seldom change, so they're kept on a
// canvas of their own, and copied into each frame.
import browser
import ../rules/harvest { Harvest }
import ./landscape
import ./layout
import ./paint { Pen, fit }
import ./patchwork { Patch }

// `canvas` is never shown, and `harvests` are the ones that are painted on it.
pub type Quilt { canvas: HTMLCanvasElement, harvests: List<Harvest> = [] }

pub fn Quilt.new() -> Quilt {
  canvas = document.create_element("canvas")
  canvas.width = 0
  Quilt { canvas }
}

pub fn Quilt.draw(edit self, pen: Pen, patches: [Patch]) {
  harvests = patches.map(patch => patch.harvest)
  if @canvas.width != pen.canvas.width or @harvests != harvests {
    paint_quilt(@canvas, pen.canvas.width, patches)
    @harvests = harvests
  }

  pen.draw_image(@canvas, 0, 0, layout.width, layout.height)
}

fn paint_quilt(canvas: HTMLCanvasElement, pixels: Int, patches: [Patch]) {
  pen = canvas.get_context("2d") else return
  fit(pen, pixels)
  pen.clear_rect(0, 0, layout.width, layout.height)
  for i, patch in patches { patchwork.draw_cloth(pen, patch, i, 1.0) }
  landscape.draw_hedge(pen)
}
