// The canvas, and the controls that lie over it.
import browser
import icons { Icon }
import ../picture/layout
import ../picture/marks { Marks, marks_for, marks_for_line }
import ../picture/motion { settled }
import ../picture/paint { fit }
import ../picture/quilt { Quilt }
import ../picture/scene { scene_of }
import ../rules/game { Move }
import ../rules/grid { Heading }
import ../rules/parcel { Half }
import ./advisor
import ./ledger
import ./move_button { MoveButton }
import ./session
import ./words

live scenery = scene_of(session.game)

live preview = Marks { ..@move_marks, lit: @lit_shape }
live lit_shape = if ledger.lit_patch is some(i) { @scenery.patches.get(i)?.shape } else { none }

// A hint stays on the field except while some other move is being thought of.
live move_marks = match advisor.hint {
  some(advice) if session.considered is none or session.considered == advice.line[0] =>
    marks_for_line(session.game, advice.line, is_pointed_at: session.considered is not none)
  else => marks_for(session.game, session.considered)
}

pub view Stage() {
  // A post's button goes once it's pressed, and the focus then waits here for the next ones.
  <div class="stage" tabindex="-1">
    <Picture/>
    for heading in Heading.all {
      if session.own_moves.has(:steer(heading)) {
        <StepButton key={session.game.furrow.steps()} heading={heading}/>
      } else if session.own_moves.has(:lift(heading)) {
        <PostButton move={:lift(heading)} label="Lift {heading.label}">
          <span class="lifts"><Icon name={icons.anchor}/></span>
        </PostButton>
      }
    }
  </div>
}

// Clicking a half is a shortcut. The panel has buttons for the same choice.
view Picture() {
  <div
    role="presentation"
    class.pointing={session.is_persons_turn and session.considered is some(:keep(_))}
    on.pointermove={session.consider(choice_under(event))}
    on.pointerleave={session.consider(none)}
    on.click={if choice_under(event) is some(move) { session.play(move) }}
  >
    <canvas
      role="img"
      aria-label={words.picture_description(session.game)}
      on.mount={await animate(element)}
    ></canvas>
  </div>
}

// The move that keeps the half under the pointer.
fn choice_under(event: PointerEvent) -> Move? {
  :choosing(cut) = session.game.phase else return none
  wedge = try layout.wedge_under(layout.point(event.x, event.y) * (layout.width / event.width))
  Move.keep(try Half.all.first_where(half => cut.land(half).has(wedge)))
}

view StepButton(heading: Heading) {
  live completes_cut = session.game.after(:steer(heading)).phase is :choosing(_)

  <PostButton
    move={:steer(heading)}
    label={if @completes_cut { "Cut {heading.label}" } else { "Steer {heading.label}" }}
  >
    <span class.cuts={@completes_cut}>
      if @completes_cut {
        <Icon name={icons.scissors}/>
      } else {
        <Icon name={icons.arrow_up} style.rotate="{45 * Int(heading)}deg"/>
      }
    </span>
  </PostButton>
}

// This lies over the post that a step or a lift takes the anchor to.
view PostButton(move: Move, label: Str, children: view()) {
  live at = layout.post_point(session.game.after(move).furrow.anchor)

  <MoveButton
    move={move}
    class="post plain {session.game.turn().name}"
    style.left="{100.0 * @at.x / layout.width}%"
    style.top="{100.0 * @at.y / layout.height}%"
    aria-label={label}
  >
    children()
  </MoveButton>
}

fn animate(canvas: HTMLCanvasElement) {
  pen = canvas.get_context("2d") else return
  stillness = window.match_media("(prefers-reduced-motion: reduce)")
  var quilt = Quilt(), motion = settled(session.game)
  var last_frame = await Window.next_frame()
  loop {
    now = await Window.next_frame()
    motion.advance(session.game, (now - last_frame) / 1000.0)
    last_frame = now
    if stillness.matches { motion = settled(session.game) }

    // The canvas has a pixel for each of the screen's, so that it's sharp at any size.
    fit(pen, (F64(canvas.client_width) * window.device_pixel_ratio).to_int_clamped(1, 2000))
    @scenery.draw(pen, edit quilt, @preview, motion)
  }
}
