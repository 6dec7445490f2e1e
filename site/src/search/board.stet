// The game again, in a form that's quick to copy and to play. Only the search uses it: every move
// that it suggests still has to get past the real rules. The tests play the two side by side.
import ../rules/game { Game, Move }
import ../rules/grid { Heading, Post, columns, rows }
import ../rules/harvest { Farmer }
import ../rules/parcel { Half }
import ./bits { Land, Lines, bit_at, index_of, land_of, line_between }

pub type Stage = steering | choosing | over

pub data Board {
  stage: Stage,
  turn: Farmer,
  parcel: Land,
  // This is only meaningful while a farmer is choosing.
  left_half: Land,
  poppy_sheaves: Land,
  cornflower_sheaves: Land,
  plowed: Lines,
  // A step onto one of these posts, which are on the hedge or the furrow, completes a cut.
  reached_posts: u64,
  tip: Int,
  price: Int,
  // Poppy's coins, less Cornflower's.
  lead: Int,
}

data Step { to: Int, line: Lines, left: Land }

// Every step that has land on both sides, by its post's index and then its heading.
const steps = List.filled_by(8 * index_of(0, rows + 1), i => step_from(i / 8, Heading.all[i % 8]))

fn step_from(index: Int, heading: Heading) -> Step? {
  from = Post { x: index % 8, y: index / 8 }
  (to, left) = (try from.toward(heading), try from.left_of(heading))
  if from.right_of(heading) is none { return none }
  Step { to: index_of(to.x, to.y), line: line_between(from, to), left: land_of([left]) }
}

fn hedge_posts() -> u64 {
  var posts: u64 = 0
  for x in 0..=columns { posts |= bit_at(x, 0) | bit_at(x, rows) }
  for y in 0..=rows { posts |= bit_at(0, y) | bit_at(columns, y) }
  posts
}

pub fn board_of(game: Game) -> Board {
  posts = game.furrow.posts
  var plowed = Lines {}, reached_posts = hedge_posts()
  for i in 1..posts.size {
    plowed.add(line_between(posts[i - 1], posts[i]))
    reached_posts |= bit_at(posts[i].x, posts[i].y)
  }

  Board {
    stage: match game.phase {
      :steering => :steering
      :choosing(_) => :choosing
      :over => :over
    },
    turn: game.turn(),
    parcel: land_of(game.parcel.keys()),
    left_half: if game.phase is :choosing(cut) { land_of(cut.left.keys()) } else { Land {} },
    poppy_sheaves: sheaves_of(game, :poppy),
    cornflower_sheaves: sheaves_of(game, :cornflower),
    plowed,
    reached_posts,
    tip: index_of(game.furrow.tip().x, game.furrow.tip().y),
    price: game.price,
    lead: game.coins(:poppy) - game.coins(:cornflower),
  }
}

fn sheaves_of(game: Game, farmer: Farmer) -> Land {
  land_of(game.sown.filter(sheaf => sheaf.owner == farmer).map(sheaf => sheaf.wedge))
}

// This is none if the move isn't allowed.
pub fn Board.after(self, move: Move) -> Board? {
  match move {
    :steer(heading) if @stage == :steering => @after_step(try @open_step(heading))
    :keep(half) if @stage == :choosing => @after_choice(half)
    else => none
  }
}

fn Board.open_step(self, heading: Heading) -> Step? {
  step = try steps[8 * @tip + Int(heading)]
  if step.left.within(@parcel).is_empty() or @plowed.block(step.line) { none } else { step }
}

fn Board.after_step(self, step: Step) -> Board {
  var next = Board { ..self, tip: step.to, turn: @turn.rival() }
  next.plowed.add(step.line)
  post = u64(1) << step.to
  next.reached_posts |= post
  if @reached_posts & post != 0 {
    next.stage = :choosing
    next.left_half = step.left.flooded(@parcel, next.plowed)
  }

  next
}

fn Board.discarded_by(self, kept: Half) -> Land {
  if kept == :left { @parcel.without(@left_half) } else { @left_half }
}

fn Board.after_choice(self, half: Half) -> Board {
  var next = Board { ..self, stage: :steering, left_half: Land {} }
  next.reap(@discarded_by(half), @turn.rival())
  can_steer = Heading.all.any(heading => next.open_step(heading) is not none)
  if not can_steer or next.sheaves_in(next.parcel) == (0, 0) {
    next.reap(copy next.parcel, none)
    next.stage = :over
  }

  next
}

// Poppy's and then Cornflower's.
fn Board.sheaves_in(self, land: Land) -> (Int, Int) {
  (@poppy_sheaves.within(land).count(), @cornflower_sheaves.within(land).count())
}

// What harvesting this land would add to Poppy's lead.
fn Board.gain_from(self, land: Land, cutter: Farmer?) -> Int {
  (poppy, cornflower) = @sheaves_in(land)
  bonus = if cutter == :poppy { poppy } else if cutter == :cornflower { -cornflower } else { 0 }
  @price * (poppy - cornflower + bonus)
}

fn Board.reap(edit self, land: Land, cutter: Farmer?) {
  @lead += @gain_from(land, cutter)
  if @sheaves_in(land) != (0, 0) { @price = max(@price - 1, 1) }
  @parcel = @parcel.without(land)
}

// The rest are leads from the side of the farmer to move.
fn Board.for_mover(self, lead: Int) -> Int {
  if @turn == :poppy { lead } else { -lead }
}

pub fn Board.banked(self) -> Int { @for_mover(@lead) }

pub fn Board.gain_from_keeping(self, half: Half) -> Int {
  @for_mover(@gain_from(@discarded_by(half), @turn.rival()))
}

// This supposes that everything still standing sells at today's price.
pub fn Board.estimate(self) -> Int { @for_mover(@lead + @gain_from(@parcel, none)) }
