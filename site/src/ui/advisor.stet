// Runs the search, to play for the computer's farmers and to give people hints. Each answer is kept
// with the record that it's about, so it can't be shown for any other game.
import worker
import ../rules/harvest { Farmer }
import ../rules/record { Record }
import ../search/board { board_of }
import ../search/search { Advice, Rating, advise }
import ./session

const hint_depth: u8 = 8

data Hint { record: Record, advice: Advice }
pub data Decision { record: Record, farmer: Farmer, kept: Rating, rejected: Rating }

var last_hint: Hint? = none
var decisions: List<Decision> = []

pub live hint = if @last_hint is some(it) and it.record == session.record {
  it.advice
} else {
  none
}

// This is none unless the computer made the latest choice.
pub live latest_choice = @decisions.last_where(it => choices_since(it.record) == 1)

fn choices_since(record: Record) -> Int? {
  (try session.record.moves_since(record)).count(move => move is :keep(_))
}

// The task starts over whenever the game changes, so a move for a position that has gone is never
// played.
task take_turn {
  run while not session.is_finished
  restart on session.record

  depth = session.record.player(session.game.turn()).depth else return
  await sleep(if session.game.phase is :choosing(_) { 700ms } else { 450ms })
  advice = await think(depth, wants_replies: false)
  if session.game.phase is :choosing(_) { remember(advice) }
  await session.play_for_computer(advice.line[0])
}

fn remember(advice: Advice) {
  [kept, rejected] = advice.ratings else panic("a cut has two halves")
  @decisions.retain(it => session.record.moves_since(it.record) is not none)
  @decisions.push(Decision { record: session.record, farmer: session.game.turn(), kept, rejected })
}

pub action ask_for_hint() {
  restart if running

  if not session.is_persons_turn { return }
  record = session.record
  advice = await think(hint_depth)
  @last_hint = Hint { record, advice }
}

// The same position always gets the same answer, so taking a move back can't fish for a worse one.
fn think(depth: u8, wants_replies: Bool = true) -> Advice {
  board = board_of(session.game)
  seed = u32(1000 * session.record.field + session.game.furrow.steps())
  (await worker.run(() => advise(board, depth, seed, wants_replies: wants_replies)))
    else advise(board, depth, seed, wants_replies: wants_replies)
}
