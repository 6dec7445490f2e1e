// When a game may be switched to the other kind.
part of game

// Whether the game so far could have been played in the other kind. A switch never cancels a lift,
// and never reopens a game, which would take back the last patch and its coins.
pub fn Game.can_switch(self) -> Bool {
  match @kind {
    :full_harvest => not @has_lift()
    :sudden_stop => not @was_cut_short()
  }
}

// A lift is due, or one has been made, which leaves a gap in the furrow.
pub fn Game.has_lift(self) -> Bool { @phase is :lifting or not @furrow.is_unbroken() }

// The game is over, though a step could still go through a last parcel that had a sheaf.
pub fn Game.was_cut_short(self) -> Bool {
  claim result
    == (@phase is :over
      and @harvests.last() is some(last)
      and not last.sheaves.is_empty()
      and any post: Post { has_step(last.land, @furrow, post) })

  if @phase is not :over { return false }
  last = @harvests.last() else panic("a game ends with a harvest")
  prove every post: Post { grid.all_posts[8 * post.y + post.x] == post }
  not last.sheaves.is_empty() and grid.all_posts.any(post => can_step(last.land, @furrow, post))
}

// What a switch should come to: the same position in another kind.
pub spec fn Game.in_kind(self, kind: Kind) -> Game {
  require kind == :full_harvest or not @has_lift()

  Game { ..self, kind }
}
