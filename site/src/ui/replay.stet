// Once a game is over, this explains the patchwork, and winds back through how it was made.
import icons { Icon }
import ./session

pub view Replay() {
  var is_playing = false

  task play_through {
    run while @is_playing

    if not session.is_looking_back { session.rewind_to(0) }
    while session.is_looking_back {
      await sleep(420ms)
      session.rewind_to(session.shown_count + 1)
    }

    @is_playing = false
  }

  <div class="replay">
    <button on.click={@is_playing = not @is_playing}>
      if @is_playing {
        <Icon name={icons.pause}/>"Pause"
      } else {
        <Icon name={icons.play}/>"Replay"
      }
    </button>
    <input
      type="range"
      aria-label="Move"
      min="0"
      max={session.move_count}
      value={session.shown_count}
      on.input={
        @is_playing = false
        session.rewind_to(value)
      }
    />
  </div>
  <p class="legend">
    "Each patch is the color of the farmer who cut it, and the last is green. Each button was a sheaf, and shows what its owner was paid."
  </p>
}
