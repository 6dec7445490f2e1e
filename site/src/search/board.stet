// The game again, in a form that's quick to copy and to play. Only the search uses it: every move
// that it suggests still has to get past the real rules. It's proved to play just as they do.
import ../rules/furrow { Furrow, is_reached }
import ../rules/game { Game, Kind, Move, Phase }
import ../rules/grid { Heading, Post, Wedge, columns, rows }
import ../rules/harvest { Farmer, Harvest, Sheaf, count_owned, owed }
import ../rules/movement { has_step, may_lift, may_step }
import ../rules/parcel { Cut, Half, Parcel, is_enclosed, is_open }
import ../rules/transition { leads_to, made_choice, made_lift, took_step }
import ./bits { Land, Lines, bit_at, index_of, land_of, line_between }

part proofs/board

pub type Stage = steering | choosing | lifting | over

pub type PostIndex = Int where 0 <= it < 8 * (rows + 1)

pub data Board {
  kind: Kind,
  stage: Stage,
  turn: Farmer,
  parcel: Land,
  // This is only meaningful while a farmer is choosing.
  left_half: Land,
  poppy_sheaves: Land,
  cornflower_sheaves: Land,
  plowed: Lines,
  // A step onto one of these posts, which are on the hedge or the furrow, completes a cut.
  reached_posts: u64,
  anchor: PostIndex,
  price: Int,
  // Poppy's coins, less Cornflower's.
  lead: Int,
}

// The board stands for this game.
pub spec fn Board.mirrors(self, game: Game) -> Bool {
  is_stage_of(@stage, game.phase)
    and (if game.phase is :choosing(cut) { covers(@left_half, cut.left) })
    and @kind == game.kind
    and @turn == game.turn()
    and @price == game.price
    and @lead == game.lead()
    and covers(@parcel, game.parcel)
    and marks_sheaves(@poppy_sheaves, game.sown, :poppy)
    and marks_sheaves(@cornflower_sheaves, game.sown, :cornflower)
    and marks_lines(@plowed, game.furrow)
    and marks_posts(@reached_posts, game.furrow)
    and @anchor == index_of(game.furrow.anchor.x, game.furrow.anchor.y)
}

spec fn is_stage_of(stage: Stage, phase: Phase) -> Bool {
  match phase {
    :steering => stage == :steering
    :choosing(_) => stage == :choosing
    :lifting => stage == :lifting
    :over => stage == :over
  }
}

spec fn covers(land: Land, parcel: Parcel) -> Bool {
  land.is_in_field() and every wedge: Wedge { land.has(wedge) == parcel.has(wedge) }
}

spec fn marks_sheaves(marked: Land, sown: [Sheaf], farmer: Farmer) -> Bool {
  opaque

  every land: Land {
    marked.within(land).count()
      == sown.count(sheaf => sheaf.owner == farmer and land.has(sheaf.wedge))
  }
}

spec fn marks_lines(plowed: Lines, furrow: Furrow) -> Bool {
  opaque

  every a: Post, b: Post {
    if a.is_next_to(b) { plowed.has(a, b) == furrow.has_line(a, b) }
  }
}

spec fn marks_posts(posts: u64, furrow: Furrow) -> Bool {
  opaque

  every post: Post { has_bit(posts, 8 * post.y + post.x) == furrow.meets(post) }
}

data Step { to: PostIndex, line: Lines, left: Land }

// Every step that has land on both sides, by its post's index and then its heading.
type Steps { by_index: List<Step?> }
  claim @by_index.size == 8 * 56
  claim every i, step in @by_index {
    is_step_from(step, Post { x: i / 8 % 8, y: i / 64 }, Heading.all[i % 8])
  }

const steps = all_steps()

fn all_steps() -> Steps {
  Steps {
    by_index: List.filled_by(8 * index_of(0, rows + 1), i => step_from(i / 8, Heading.all[i % 8])),
  }
}

fn step_from(index: PostIndex, heading: Heading) -> Step? {
  claim is_step_from(result, Post { x: index % 8, y: index / 8 }, heading)

  from = Post { x: index % 8, y: index / 8 }
  (to, left) = (try from.toward(heading), try from.left_of(heading))
  if from.right_of(heading) is none { return none }
  proof bits.empty_by_count()
  Step { to: index_of(to.x, to.y), line: line_between(from, to), left: land_of([left]) }
}

// The table's entry for this post and heading is right.
spec fn is_step_from(found: Step?, from: Post, heading: Heading) -> Bool {
  if from.toward(heading) is some(to)
      and from.left_of(heading) is some(left)
      and from.right_of(heading) is not none {
    found is some(step)
      and step.to == 8 * to.y + to.x
      and step.line == line_between(from, to)
      and step.left.is_in_field()
      and every wedge: Wedge { step.left.has(wedge) == (wedge == left) }
      and every land: Land { step.left.within(land).is_empty() == not land.has(left) }
  } else {
    found is none
  }
}

fn hedge_posts() -> u64 {
  claim every post: Post { has_bit(result, 8 * post.y + post.x) == post.is_on_hedge() }

  var posts: u64 = 0
  for x in 0..=columns { posts |= bit_at(x, 0) | bit_at(x, rows) }
  for y in 0..=rows { posts |= bit_at(0, y) | bit_at(columns, y) }
  posts
}

pub fn board_of(game: Game) -> Board {
  claim result.mirrors(game)

  lines = game.furrow.lines
  var plowed = Lines {}, reached_posts = hedge_posts()
  proof bits.no_lines()
  for at, line in lines {
    invariant every a: Post, b: Post {
      if a.is_next_to(b) {
        plowed.has(a, b) == any it in lines[..at] {
          (it.from == a and it.to == b) or (it.from == b and it.to == a)
        }
      }
    }

    invariant every post: Post {
      has_bit(reached_posts, 8 * post.y + post.x) == is_reached(post, lines, at)
    }

    spec before = plowed
    plowed.add(line_between(line.from, line.to))
    proof bits.one_more_line(before, plowed, line.from, line.to)
    proof one_more_post(reached_posts, line.to)
    reached_posts |= bit_at(line.to.x, line.to.y)
  }

  prove marks_lines(plowed, game.furrow) and marks_posts(reached_posts, game.furrow)
  Board {
    kind: game.kind,
    stage: match game.phase {
      :steering => :steering
      :choosing(_) => :choosing
      :lifting => :lifting
      :over => :over
    },
    turn: game.turn(),
    parcel: land_of(game.parcel.keys()),
    left_half: if game.phase is :choosing(cut) { land_of(cut.left.keys()) } else { Land {} },
    poppy_sheaves: sheaves_of(game, :poppy),
    cornflower_sheaves: sheaves_of(game, :cornflower),
    plowed,
    reached_posts,
    anchor: index_of(game.furrow.anchor.x, game.furrow.anchor.y),
    price: game.price,
    lead: game.coins(:poppy) - game.coins(:cornflower),
  }
}

fn sheaves_of(game: Game, farmer: Farmer) -> Land {
  claim marks_sheaves(result, game.sown, farmer)

  land_of(game.sown.filter(sheaf => sheaf.owner == farmer).map(sheaf => sheaf.wedge))
}

// The most moves that can come before the next step.
pub spec fn Board.moves_before_step(self) -> Int {
  match @stage {
    :choosing => 2
    :lifting => 1
    :steering | :over => 0
  }
}

// This is none if the move isn't allowed.
pub fn Board.after(self, move: Move) -> Board? {
  // It allows just the moves that the game does, and after any of them it still mirrors the game.
  claim every game: Game {
    if @mirrors(game) { (result is not none) == game.allows(move) }
  }

  claim every game: Game {
    if @mirrors(game) and result is some(next) and game.after(move) returns later {
      next.mirrors(later)
    }
  }

  // Only a choice and a lift can come between two steps, which is why a search comes to an end.
  claim if result is some(next) {
    (move is :keep(_)) == (@stage == :choosing)
      and (move is :steer(_) or next.moves_before_step() < @moves_before_step())
  }

  match move {
    :steer(heading) if @stage == :steering => {
      proof same_open_steps(self, heading)
      step = try @open_step(@anchor, heading)
      next = @after_step(step)
      proof same_steps(self, heading, step, next)
      next
    }
    :keep(half) if @stage == :choosing => {
      next = @after_choice(half)
      proof same_choices(self, half, next)
      next
    }
    :lift(heading) if @stage == :lifting => {
      proof same_landings(self, heading)
      next = @after_lift(try @landing(heading))
      proof same_lifts(self, heading, next)
      next
    }
    else => none
  }
}

fn Board.open_step(self, from: PostIndex, heading: Heading) -> Step? {
  step = try steps.by_index[8 * from + Int(heading)]
  if step.left.within(@parcel).is_empty() or @plowed.block(step.line) { none } else { step }
}

fn Board.has_step(self, from: PostIndex) -> Bool {
  claim never panics
  claim result == any heading: Heading { @open_step(from, heading) is not none }

  Heading.all.any(heading => @open_step(from, heading) is not none)
}

// The post that a lift comes down on, or none if it can't go that way.
fn Board.landing(self, heading: Heading) -> PostIndex? {
  claim never panics

  post = try Post { x: @anchor % 8, y: @anchor / 8 }.toward(heading)
  to = index_of(post.x, post.y)
  if @reached_posts & bit_at(post.x, post.y) != 0 and @has_step(to) { to } else { none }
}

fn Board.can_lift(self) -> Bool {
  claim never panics
  claim result == any heading: Heading { @landing(heading) is not none }

  Heading.all.any(heading => @landing(heading) is not none)
}

fn Board.after_lift(self, to: PostIndex) -> Board {
  Board { ..self, stage: :steering, anchor: to, turn: @turn.rival() }
}

fn Board.after_step(self, step: Step) -> Board {
  var next = Board { ..self, anchor: step.to, turn: @turn.rival() }
  next.plowed.add(step.line)
  post = u64(1) << step.to
  next.reached_posts |= post
  if @reached_posts & post != 0 {
    next.stage = :choosing
    next.left_half = step.left.flooded(@parcel, next.plowed)
  }

  next
}

fn Board.discarded_by(self, kept: Half) -> Land {
  if kept == :left { @parcel.without(@left_half) } else { @left_half }
}

fn Board.after_choice(self, half: Half) -> Board {
  next = @after_sale(half)
  match next.stage_after_sale() {
    :over => Board { ..next.reaped(next.parcel, none), stage: :over }
    :lifting => Board { ..next, stage: :lifting, turn: @turn.rival() }
    else => next
  }
}

fn Board.after_sale(self, kept: Half) -> Board {
  Board { ..@reaped(@discarded_by(kept), @turn.rival()), stage: :steering, left_half: Land {} }
}

fn Board.stage_after_sale(self) -> Stage {
  claim never panics

  if @sheaves_in(@parcel) == (0, 0) { return :over }
  if @has_step(@anchor) { return :steering }
  if @kind == :full_harvest and @can_lift() { :lifting } else { :over }
}

// Poppy's and then Cornflower's.
fn Board.sheaves_in(self, land: Land) -> (Int, Int) {
  (@poppy_sheaves.within(land).count(), @cornflower_sheaves.within(land).count())
}

// What harvesting this land would add to Poppy's lead.
fn Board.gain_from(self, land: Land, cutter: Farmer?) -> Int {
  (poppy, cornflower) = @sheaves_in(land)
  bonus = if cutter == :poppy { poppy } else if cutter == :cornflower { -cornflower } else { 0 }
  @price * (poppy - cornflower + bonus)
}

fn Board.reaped(self, land: Land, cutter: Farmer?) -> Board {
  Board {
    ..self,
    lead: @lead + @gain_from(land, cutter),
    price: if @sheaves_in(land) == (0, 0) { @price } else { max(@price - 1, 1) },
    parcel: @parcel.without(land),
  }
}

// The rest are leads from the side of the farmer to move.
fn Board.for_mover(self, lead: Int) -> Int {
  if @turn == :poppy { lead } else { -lead }
}

pub fn Board.banked(self) -> Int {
  claim result == @lead_of(@turn)

  @for_mover(@lead)
}

pub fn Board.gain_from_keeping(self, half: Half) -> Int {
  claim result == @gain_of(half)

  @for_mover(@gain_from(@discarded_by(half), @turn.rival()))
}

// This supposes that everything still standing sells at today's price.
pub fn Board.estimate(self) -> Int {
  claim result == @prospect_of(@turn)

  @for_mover(@lead + @gain_from(@parcel, none))
}

// The search's claims use these in their place, since they can't overflow.
pub spec fn Board.lead_of(self, farmer: Farmer) -> Int {
  if farmer == :poppy { @lead } else { -@lead }
}

spec fn Board.owned(self, farmer: Farmer, land: Land) -> Int {
  (if farmer == :poppy { @poppy_sheaves } else { @cornflower_sheaves }).within(land).count()
}

pub spec fn Board.gain_of(self, kept: Half) -> Int {
  land = @discarded_by(kept)
  @price * (@owned(@turn, land) - 2 * @owned(@turn.rival(), land))
}

pub spec fn Board.prospect_of(self, farmer: Farmer) -> Int {
  @lead_of(farmer) + @price * (@owned(farmer, @parcel) - @owned(farmer.rival(), @parcel))
}

// What those figures are in the real game.
pub proof fn figures_are_real(board: Board, game: Game, farmer: Farmer, half: Half) {
  spec (standing, chooser) = (game.standing(), game.turn())

  require board.mirrors(game)

  claim board.lead_of(farmer)
    == game.harvests.sum(it => owed(farmer, it)) - game.harvests.sum(it => owed(farmer.rival(), it))
  claim board.prospect_of(farmer)
    == board.lead_of(farmer)
      + game.price * (count_owned(standing, farmer) - count_owned(standing, farmer.rival()))
  claim if game.phase is :choosing(_) and game.after(:keep(half)) returns later {
    sale = later.harvests[game.harvests.size]
    board.gain_of(half) == owed(chooser, sale) - owed(chooser.rival(), sale)
  }

  same_sheaves(board, board.parcel, game.parcel, game.sown)
  if game.phase is :choosing(_) and game.after(:keep(half)) returns later {
    same_gain(board, game, half, later)
  }
}
