// The kind's name, which switches the game to the other kind.
import icons { Icon }
import ./commands
import ./session

pub view KindSwitch() {
  live kind = session.record.kind
  live offer = "Switch to {@kind.other().label}"

  // It isn't `disabled`, so that Tab still reaches the reason why it's off.
  <button
    class="kind-switch"
    aria-label="{@kind.label}. {@offer}"
    aria-keyshortcuts="K"
    aria-disabled={not session.can_switch}
    data-tip={
      if session.can_switch {
        "{@offer}, without starting over"
      } else if @kind == :full_harvest {
        "A game with a lift can't become Sudden stop"
      } else {
        "It's too late to switch, since a stuck anchor has ended this game"
      }
    }
    data-tip-keys={if session.can_switch { "K" } else { none }}
    on.click={commands.run(:switch_kind)}
  >
    <b>{@kind.label}</b>" "<Icon name={icons.arrow_left_right}/>"Switch"
  </button>
}
