// Plays for whichever farmers the computer has.
import worker
import ../search/board { board_of }
import ../search/search { Advice, advise }
import ./session

// This draws nothing. Its task starts over whenever the game changes, so an answer for a position
// that has gone is never played.
pub view Opponent() {
  task take_turn {
    run while session.game.phase is not :over
    restart on session.record

    depth = session.record.player(session.game.turn()).depth else return
    await sleep(if session.game.phase is :choosing(_) { 700ms } else { 450ms })
    advice = await think(depth)
    await session.play_for_computer(advice.line[0])
  }
}

// The same position always gets the same answer, so taking a move back can't fish for a worse one.
pub fn think(depth: u8) -> Advice {
  board = board_of(session.game)
  seed = u32(1000 * session.record.field + session.game.furrow.steps())
  (await worker.run(() => advise(board, depth, seed))) else advise(board, depth, seed)
}
