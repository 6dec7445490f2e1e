// The game that's on the page. Only its record is kept, and the rest is worked out from that.
import storage
import ../rules/game { Move }
import ../rules/record { Record }
import ../rules/save { read_save, save_of }

const first_game = Record { kind: :full_harvest }

live saved = storage.slot(
  "anchor-in-the-wheat",
  save_of(first_game),
  from_text: read_save,
  on.outside_change: look_away(),
)

var pointed_at: Move? = none
var rewound: (Record, Int)? = none

// How many times the switch has been refused since the game last changed.
pub var refusals = 0

pub live record = @saved.value.record()
live positions = @record.positions()
pub live move_count = @positions.size - 1
pub live is_finished = @positions[@move_count].phase is :over
pub live is_in_play = @move_count > 0 and not @is_finished

// A finished game can be wound back to look at, which doesn't change its record.
pub live shown_count = if @rewound is some((record, count)) and record == @record {
  count
} else {
  @move_count
}

pub live is_looking_back = @shown_count < @move_count
pub live game = @positions[@shown_count]

live undone = @record.undone(@positions)
pub live can_undo = @undone is not none

live switched = @record.switched(@positions)
pub live can_switch = @switched is not none

pub live is_persons_turn = not @is_finished and @record.waits_for_person(@game)

// The moves that someone at the page may make now.
pub live own_moves = @game.legal_moves().filter(_ => @is_persons_turn)

// The move to show on the field before it's made.
pub live considered = @game.legal_moves().first_where(move => move == @pointed_at)

// What was being looked at belongs to the game as it was.
fn look_away() {
  @pointed_at = none
  @rewound = none
  @refusals = 0
}

pub fn start(record: Record) {
  look_away()
  @saved.set(save_of(record))
}

pub fn rewind_to(count: Int) {
  if @is_finished { @rewound = (@record, count.clamp(0, @move_count)) }
}

pub fn undo() {
  if @undone is some(earlier) { amend(earlier) }
}

// A replay keeps its place, since the game has the same moves as before.
pub fn switch_kind() {
  after = @switched else {
    @refusals += 1
    return
  }

  place = if @is_looking_back { (after, @shown_count) } else { none }
  amend(after)
  @rewound = place
}

pub fn consider(move: Move?) {
  if @is_persons_turn { @pointed_at = move }
}

// This does nothing if the move isn't allowed, or if it's the computer's turn.
pub fn play(move: Move) {
  if @own_moves.has(move) { add_move(move) }
}

// The computer shows its move for a moment, so that people can follow it.
pub fn play_for_computer(move: Move) {
  @pointed_at = move
  await sleep(if move is :keep(_) { 700ms } else { 250ms })
  add_move(move)
}

fn add_move(move: Move) {
  var after = @record.up_to(@move_count)
  after.moves.push(move)
  amend(after)
}

// This does nothing to a game that another tab has changed first.
fn amend(after: Record) {
  look_away()
  before = @saved.value
  @saved.change(it => if it == before { it = save_of(after) })
}
