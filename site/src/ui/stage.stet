// The canvas, and the controls that lie over it.
import browser
import icons { Icon }
import ../picture/layout
import ../picture/motion { settled }
import ../picture/paint { Pen }
import ../picture/patchwork { patch_of }
import ../picture/scene
import ../rules/grid { Heading }
import ./session

live patches = session.game.harvests.map(patch_of)

pub view Stage() {
  // A post's button goes once it's pressed, and the focus then waits here for the next ones.
  <div class="stage" tabindex="-1">
    <canvas role="img" aria-label="The wheat field" on.mount={await animate(element)}></canvas>
    for heading in Heading.all {
      if session.game.legal_moves().has(:steer(heading)) { <PostButton heading={heading}/> }
    }
  </div>
}

view PostButton(heading: Heading) {
  live completes_cut = session.game.after(:steer(heading)).phase is :choosing(_)

  post = session.game.furrow.tip().toward(heading) else return
  at = layout.post_point(post)

  <button
    class="post plain {session.game.turn().name}"
    style.left="{100.0 * at.x / layout.width}%"
    style.top="{100.0 * at.y / layout.height}%"
    aria-label={if @completes_cut { "Cut {heading.label}" } else { "Steer {heading.label}" }}
    on.click={session.play(:steer(heading))}
  >
    <span class.cuts={@completes_cut}>
      if @completes_cut {
        <Icon name={icons.scissors}/>
      } else {
        <Icon name={icons.arrow_up} style.rotate="{45 * Int(heading)}deg"/>
      }
    </span>
  </button>
}

fn animate(canvas: HTMLCanvasElement) {
  pen = canvas.get_context("2d") else return
  stillness = window.match_media("(prefers-reduced-motion: reduce)")
  var motion = settled(session.game)
  var last_frame = await Window.next_frame()
  loop {
    now = await Window.next_frame()
    motion.advance(session.game, (now - last_frame) / 1000.0)
    last_frame = now
    if stillness.matches { motion = settled(session.game) }

    fit(canvas, pen)
    scene.draw(pen, session.game, @patches, motion)
  }
}

// Gives the canvas a pixel for each of the screen's, so that it's sharp at any size.
fn fit(canvas: HTMLCanvasElement, pen: Pen) {
  pixels = (F64(canvas.client_width) * window.device_pixel_ratio).to_int_clamped(1, 2000)
  scale = F64(pixels) / layout.width
  if canvas.width != pixels {
    canvas.width = pixels
    canvas.height = (layout.height * scale).to_int_clamped(1, 4000)
  }

  pen.set_transform(scale, 0, 0, scale, 0, 0)
}
