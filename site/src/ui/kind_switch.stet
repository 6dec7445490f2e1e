// The kind's name, which switches the game to the other kind.
import browser
import icons { Icon }
import ./commands
import ./session
import ./words

pub view KindSwitch() {
  live kind = session.record.kind
  live offer = "Switch to {@kind.other().label}"

  // It isn't `disabled`, so that Tab still reaches it, and a press can say why it's off.
  <button
    class="kind-switch"
    aria-label="{@kind.label}. {@offer}"
    aria-keyshortcuts="K"
    aria-disabled={not session.can_switch}
    data-tip={
      if session.can_switch { "{@offer}, without starting over" } else { words.refusal(@kind) }
    }
    data-tip-keys={if session.can_switch { "K" } else { none }}
    on.click={commands.run(:switch_kind)}
  >
    <b>{@kind.label}</b>" "<Icon name={icons.arrow_left_right}/>"Switch"
  </button>
}

// Each refusal gets a new element, so that it's announced and brought into view again.
pub view Refusal() {
  live kind = session.record.kind

  <div role="status">
    if session.is_switch_refused {
      <div
        class="refusal"
        key={session.refusal_number}
        on.mount={element.scroll_into_view(block: :nearest)}
      >
        "{words.refusal(@kind)}. {words.remedy(@kind, session.can_undo)}"
      </div>
    }
  </div>
}
