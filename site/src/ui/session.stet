// The game that's on the page. Only its record is kept, and the rest is worked out from that.
import storage
import ../rules/game { Move }
import ../rules/record { Record }
import ../rules/save { read_save, save_of }

const first_game = Record { kind: :full_harvest }

live saved = storage.slot(
  "anchor-in-the-wheat",
  save_of(first_game),
  from_text: read_save,
  on.outside_change: leave_game(),
)

var pointed_at: Move? = none

// A finished game can be wound back to look at, which doesn't change its record.
data Place { record: Record, count: Int }
var replay_place: Place? = none

// The switch has been refused since the game last changed.
pub var is_switch_refused = false

// This only goes up, so it tells each refusal from the one before.
pub var refusal_number = 0

pub live record = @saved.value.record()
live positions = @record.positions()
pub live move_count = @positions.size - 1
pub live is_finished = @positions[@move_count].phase is :over
pub live is_in_play = @move_count > 0 and not @is_finished

pub live shown_count = if @replay_place is some(place) and place.record == @record {
  place.count
} else {
  @move_count
}

pub live is_looking_back = @shown_count < @move_count
pub live game = @positions[@shown_count]

live undone = @record.undone(@positions)
pub live can_undo = @undone is not none

live switched = @record.switched(@positions)
pub live can_switch = @switched is not none

pub live is_persons_turn = not @is_finished and @record.waits_for_person(@game)

// The moves that someone at the page may make now.
pub live own_moves = @game.legal_moves().filter(_ => @is_persons_turn)

// The move to show on the field before it's made.
pub live considered = @game.legal_moves().first_where(move => move == @pointed_at)

// These are about the game as it was, so any change to it ends them.
fn clear_pointing_and_refusal() {
  @pointed_at = none
  @is_switch_refused = false
}

// Nothing carries over to a new game, or to one from another tab.
fn leave_game() {
  clear_pointing_and_refusal()
  @replay_place = none
}

pub fn start(record: Record) {
  leave_game()
  @saved.set(save_of(record))
}

pub fn rewind_to(count: Int) {
  if @is_finished {
    @replay_place = Place { record: @record, count: count.clamp(0, @move_count) }
  }
}

pub fn undo() {
  if @undone is some(earlier) { amend(earlier) }
}

// A replay keeps its place, since the game has the same moves as before.
pub fn switch_kind() {
  if @switched is some(after) {
    amend(after, replay_at: @shown_count)
  } else {
    @is_switch_refused = true
    @refusal_number += 1
  }
}

pub fn consider(move: Move?) {
  if @is_persons_turn { @pointed_at = move }
}

// This does nothing if the move isn't allowed, or if it's the computer's turn.
pub fn play(move: Move) {
  if @own_moves.has(move) { add_move(move) }
}

// The computer shows its move for a moment, so that people can follow it.
pub fn play_for_computer(move: Move) {
  @pointed_at = move
  await sleep(if move is :keep(_) { 700ms } else { 250ms })
  add_move(move)
}

fn add_move(move: Move) {
  var after = @record.up_to(@move_count)
  after.moves.push(move)
  amend(after)
}

// This does nothing to a game that another tab has changed first. The page then shows the latest
// position, unless it's given a place in the replay.
fn amend(after: Record, replay_at: Int? = none) {
  clear_pointing_and_refusal()
  before = @saved.value
  @saved.change(it => if it == before { it = save_of(after) })
  @replay_place = replay_at.map(count => Place { record: after, count })
}
