// Everything that has a key, and the dialogs that some of those open.
import widgets/shortcuts { Command }
import ../rules/game { Move }
import ../rules/grid { Heading }
import ../rules/parcel { Half }
import ./advisor
import ./keyboard { as_us_key }
import ./session

pub type Dialog = rules | new_game
pub type Order = play(Move) | undo | hint | switch_kind | open(Dialog)

pub var open_dialog: Dialog? = none
var listener = shortcuts.Listener()

// The letters are the ring round S.
table letter_for(heading: Heading) -> Str {
  :north_west => "q"
  :north      => "w"
  :north_east => "e"
  :west       => "a"
  :east       => "d"
  :south_west => "z"
  :south      => "x"
  :south_east => "c"
}

pub live listed: List<Command<Order>> = Heading.all.map(
  heading => steering(heading, letter_for(heading))
)
  + Half.all.map(keeping)
  + [
    Command { id: Order.undo, label: "Undo", keys: "u" },
    Command { id: Order.hint, label: "Hint", keys: "h" },
    Command { id: Order.switch_kind, label: "Switch kind", keys: "k" },
    Command { id: Order.open(:new_game), label: "New game", keys: "n" },
    Command { id: Order.open(:rules), label: "Rules", keys: "?" },
  ]

live arrows = [
  steering(:north, "up"), steering(:east, "right"), steering(:south, "down"),
  steering(:west, "left"),
]

// The arrows are left to the browser when there's nobody to steer, as for the replay's slider.
live active = (@listed + @arrows).filter(command => match command.id {
  :play(move) => session.own_moves.has(move)
  else => true
})

// The same keys lift the anchor when it's stuck.
fn steering(heading: Heading, keys: Str) -> Command<Order> {
  move: Move = if session.game.phase is :lifting { :lift(heading) } else { :steer(heading) }
  Command { id: Order.play(move), label: "Steer {heading.label}", keys }
}

fn keeping(half: Half) -> Command<Order> {
  Command {
    id: Order.play(:keep(half)),
    label: "Keep half {half.number()}",
    keys: "{half.number()}",
  }
}

// A held key counts once. The listener still hears its repeats, so that they don't scroll the page.
pub fn press(key: KeyEvent) {
  if @listener.press(as_us_key(key), @active) is some(order) and not key.repeat { run(order) }
}

pub fn run(order: Order) {
  match order {
    :play(move) => session.play(move)
    :undo => session.undo()
    :hint => advisor.ask_for_hint()
    :switch_kind => session.switch_kind()
    :open(dialog) => @open_dialog = dialog
  }
}

pub fn close_dialog() { @open_dialog = none }
