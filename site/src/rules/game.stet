// A game's state, and the moves that change it. Its fields can only be changed in this module, so
// no part of the page can break its claims.
import ./furrow { Furrow, Line }
import ./grid { Heading, Post, Wedge, adjoin, rows, runs_between, whole_field }
import ./harvest { Farmer, Harvest, Price, Sheaf, opening_price, owed, sheaves_in }
import ./movement {
  can_lift, can_step, has_step, is_beside, landing, may_lift, may_step, step_through,
}
import ./parcel {
  Cut, Half, Parcel, divides, find_cut, is_enclosed, is_fenced, is_joined, is_one_piece,
}
import ./transition {
  leads_to, made_choice, made_lift, phase_after_keeping, price_beyond, took_step,
}

part switch, theorems, proofs/game

// The anchor comes over the middle of the west hedge.
pub const gate = Post { x: 0, y: rows / 2 }

// Only a Full harvest game has lifts.
pub table Kind | label: Str {
  full_harvest | "Full harvest"
  sudden_stop  | "Sudden stop"
}

pub fn Kind.other(self) -> Kind {
  if self == :full_harvest { :sudden_stop } else { :full_harvest }
}

pub type Move = steer(Heading) | keep(Half) | lift(Heading)
pub type Phase = steering | choosing(Cut) | lifting | over

pub const every_move: List<Move> = Heading.all.map(heading => Move.steer(heading))
  + Half.all.map(half => Move.keep(half))
  + Heading.all.map(heading => Move.lift(heading))

// The search's claims go through this list, so a move that it left out would escape them.
claim every move: Move { every_move.has(move) }

pub type Game {
  pub readonly kind: Kind,
  pub readonly sown: List<Sheaf>,
  pub readonly furrow: Furrow,
  // This is the land that's still in play.
  pub readonly parcel: Parcel,
  pub readonly harvests: List<Harvest>,
  pub readonly price: Price,
  pub readonly phase: Phase,
}
  // A Sudden stop game never has a lift, made or due, so its furrow is one unbroken line.
  claim if @kind == :sudden_stop { @phase is not :lifting and @furrow.is_unbroken() }
  // While a choice or a lift is due, the anchor stands at the end of the last step.
  claim if @phase is :choosing(_) | :lifting {
    @furrow.lines.last() is some(line) and line.to == @furrow.anchor
  }
  // No two sheaves stand in the same place.
  claim @sown.all_distinct(sheaf => sheaf.wedge)
  // Each wedge of the field is either in play or in exactly one harvest.
  claim every wedge: Wedge {
    @harvests.count(it => it.land.has(wedge)) == if @parcel.has(wedge) { 0 } else { 1 }
  }
  // A harvest has the sheaves that stood on its land.
  claim every harvest in @harvests { harvest.sheaves == sheaves_in(harvest.land, @sown) }
  // Each harvest was sold at the price of its day, including the last.
  claim @price == price_after(@harvests)
  claim every i, harvest in @harvests { harvest.price == price_after(@harvests[..i]) }
  // The furrow starts at the gate, and the land in play is one piece that it and the hedge enclose.
  claim @furrow.start_of(0) == gate and is_enclosed(@parcel, @furrow)
  claim if @phase is :steering | :lifting { is_one_piece(@parcel, @furrow) }
  // Nothing comes before the first step.
  claim @phase is :steering or @furrow.steps() > 0
  // There's only a choice to make when a cut is complete.
  claim if @phase is :choosing(cut) {
    divides(cut, @parcel)
      and is_fenced(cut.left, @parcel, @furrow)
      and is_one_piece(cut.left, @furrow)
      and is_one_piece(cut.right, @furrow)
  }
  claim if @phase is :choosing(cut) {
    is_beside(cut.left, @furrow.anchor) and is_beside(cut.right, @furrow.anchor)
  }
  claim if @phase is :over { @parcel.is_empty() }
  claim if @phase is :over {
    @harvests.last() is some(last) and is_enclosed(last.land, @furrow)
  }

// The price opens at 20, and each harvest that has a sheaf in it takes one off, down to 1.
pub spec fn price_after(harvests: [Harvest]) -> Int {
  max(20 - harvests.count(it => it.sheaves.size > 0), 1)
}

pub fn Game.new(sown: List<Sheaf>, kind: Kind) -> Game {
  proved require sown.all_distinct(sheaf => sheaf.wedge)
  claim result.sown == sown and result.kind == kind and result.harvests.is_empty()
  claim result.furrow.steps() == 0 and result.turn() == :poppy and result.allows(:steer(:east))

  (furrow, field) = (Furrow(gate), whole_field())
  proof parcel.unplowed_land_is_one_piece(field, furrow)
  proof movement.step_by_its_left(field, furrow, gate, :east)
  Game { kind, sown, furrow, parcel: field, harvests: [], price: opening_price, phase: :steering }
}

// The farmers take the steps in turn. So a cut is chosen from by the cutter's rival, who then
// steers too. Any lift between those is the cutter's.
pub fn Game.turn(self) -> Farmer {
  steerer: Farmer = if @furrow.steps() % 2 == 0 { :poppy } else { :cornflower }
  if @phase is :lifting { steerer.rival() } else { steerer }
}

pub fn Game.standing(self) -> List<Sheaf> { sheaves_in(@parcel, @sown) }

pub fn Game.coins(self, farmer: Farmer) -> Int {
  claim result == @harvests.sum(it => owed(farmer, it))

  // A farmer has at least a coin for each of their sheaves that's been sold, and never more
  // than 40.
  spec sold = @harvests.sum(it => it.sheaves.count(sheaf => sheaf.owner == farmer))
  claim sold <= result <= 40 * sold

  @harvests.sum(it => it.pay(farmer))
}

// All that Poppy is owed, less all that Cornflower is.
pub spec fn Game.lead(self) -> Int {
  @harvests.sum(it => owed(:poppy, it)) - @harvests.sum(it => owed(:cornflower, it))
}

// This is none while the farmers are level.
pub fn Game.leader(self) -> Farmer? {
  claim (result == :poppy) == (@lead() > 0) and (result == :cornflower) == (@lead() < 0)

  Farmer.all.first_where(farmer => @coins(farmer) > @coins(farmer.rival()))
}

pub spec fn Game.allows(self, move: Move) -> Bool {
  match move {
    :steer(heading) => @phase is :steering and may_step(@parcel, @furrow, @furrow.anchor, heading)
    :keep(_) => @phase is :choosing(_)
    :lift(heading) => @phase is :lifting and may_lift(@parcel, @furrow, heading)
  }
}

spec fn Game.can_go_on(self) -> Bool {
  any move: Move { @allows(move) }
}

pub fn Game.legal_moves(self) -> List<Move> {
  claim every move: Move { result.has(move) == @allows(move) }
  claim result.is_empty() == not @can_go_on()

  every_move.filter(move => @can_play(move))
}

fn Game.can_play(self, move: Move) -> Bool {
  claim result == @allows(move)

  match move {
    :steer(heading) =>
      @phase is :steering and step_through(@parcel, @furrow, @furrow.anchor, heading) is not none
    :keep(_) => @phase is :choosing(_)
    :lift(heading) => @phase is :lifting and landing(@parcel, @furrow, heading) is not none
  }
}

// Returns false if the move isn't allowed.
pub fn Game.play(edit self, move: Move) -> Bool {
  claim result == (old self).allows(move)
  claim if not result { identical(self, old self) }
  claim if result { leads_to(old self, move, self) }
  claim @sown == old @sown and @kind == old @kind

  // A game that isn't over always has a move.
  claim if result and @phase is not :over { @can_go_on() }

  match move {
    :steer(heading) => @steer(heading)
    :keep(half) => @keep(half)
    :lift(heading) => @lift(heading)
  }
}

// The game as it would be after a move that's allowed.
pub fn Game.after(self, move: Move) -> Game {
  claim leads_to(self, move, result)

  var next = copy self
  if not next.play(move) { panic("that move isn't allowed") }
  next
}

fn Game.steer(edit self, heading: Heading) -> Bool {
  claim result == (old self).allows(:steer(heading))
  claim if not result { identical(self, old self) }
  claim if result {
    @turn() == (old @turn()).rival() and @furrow.anchor == (old @furrow.anchor).toward(heading)
  }

  claim if result {
    @furrow.lines == old @furrow.lines + [Line { from: old @furrow.anchor, to: @furrow.anchor }]
  }

  // A step harvests nothing by itself, and leads to neither a lift nor the end.
  claim if result { @phase is :steering | :choosing(_) }
  claim @kind == old @kind
  claim @parcel == old @parcel and @harvests == old @harvests and @sown == old @sown

  // A cut is complete just when the step reaches the hedge or the furrow.
  claim if result {
    (@phase is :choosing(_)) == (old @furrow).meets(@furrow.anchor)
  }

  // The halves are named for the sides of the step.
  claim if result and @phase is :choosing(cut) {
    (old @furrow.anchor).left_of(heading) is some(left) and cut.left.has(left)
  }

  // No complete cut goes unnoticed.
  claim if result and @phase is not :choosing(_) {
    any start in @parcel { is_joined(start, @parcel, @parcel, @furrow) }
  }

  claim if result { @can_go_on() }

  // This sums those up, for the proof of the search's copy of the rules.
  claim if result { took_step(old self, heading, self) }

  if @phase is not :steering { return false }
  step = step_through(@parcel, @furrow, @furrow.anchor, heading) else return false
  @furrow.extend(step.to)
  proof parcel.a_step_closes_its_edges(old @furrow, @furrow)
  if find_cut(@parcel, @furrow, step.left) is some(cut) {
    proof parcel.step_that_cuts(cut, @parcel, old @furrow, @furrow, heading, step.left, step.right)
    proof movement.step_ends_beside(old @furrow.anchor, heading, step.to, step.left)
    proof movement.step_ends_beside(old @furrow.anchor, heading, step.to, step.right)
    @phase = :choosing(cut)
    prove @allows(:keep(:left))
  } else {
    proof parcel.step_that_doesnt_cut(@parcel, old @furrow, @furrow, heading, step.left, step.right)
    spec onward: Heading = if heading == :west { :west } else { :east }
    proof movement.step_by_its_left(@parcel, @furrow, step.to, onward)
    prove @allows(:steer(onward))
  }

  true
}

fn Game.keep(edit self, half: Half) -> Bool {
  claim result == (old @phase is :choosing(_))
  claim if not result { identical(self, old self) }
  claim @furrow == old @furrow and @sown == old @sown and @kind == old @kind

  // The other half is the next harvest, at today's price, and the chooser isn't the one paid
  // double.
  claim if old @phase is :choosing(cut) {
    @harvests.get(old @harvests.size) is some(harvest)
      and harvest.land == cut.land(half.other())
      and harvest.price == old @price
      and harvest.cutter == (old @turn()).rival()
  }

  // Any lift is the cutter's, and otherwise the chooser moves again.
  claim if result { (@turn() != old @turn()) == (@phase is :lifting) }

  // The game ends just when the chosen half has no play left in it.
  claim if old @phase is :choosing(cut) {
    @phase == phase_after_keeping(cut.land(half), @furrow, @sown, @kind)
  }

  // The chosen half stays in play, or else the game ends and nobody is paid double for it.
  claim if old @phase is :choosing(cut) {
    if @phase is :over {
      @harvests.size == old @harvests.size + 2
        and @harvests[@harvests.size - 1].cutter is none
        and every wedge: Wedge {
          @harvests[@harvests.size - 1].land.has(wedge) == cut.land(half).has(wedge)
        }
    } else {
      @harvests.size == old @harvests.size + 1
        and (every wedge: Wedge { @parcel.has(wedge) == cut.land(half).has(wedge) })
        and not @standing().is_empty()
        and not @legal_moves().is_empty()
        and @can_go_on()
    }
  }

  // What has been sold stays sold.
  claim every i, harvest in old @harvests { @harvests.get(i) == harvest }

  // This sums those up, for the proof of the search's copy of the rules.
  claim if result { made_choice(old self, half, self) }

  :choosing(cut) = copy @phase else return false
  prove is_one_piece(cut.land(half), @furrow)
  @reap(cut.land(half.other()), @turn().rival())
  prove every wedge: Wedge { @parcel.has(wedge) == cut.land(half).has(wedge) }
  proof movement.same_land_same_play(@parcel, cut.land(half), @furrow)
  prove @standing().is_empty() == every sheaf in @sown { not cut.land(half).has(sheaf.wedge) }
  proof moves_are_open_steps(self)
  has_sheaves = not @standing().is_empty()
  if has_sheaves and not @legal_moves().is_empty() { return true }

  if has_sheaves and @kind == :full_harvest and can_lift(@parcel, @furrow) {
    @phase = :lifting

    // Passing the game to a lemma settles its claims here, which keeps the rest of the proof short.
    proof moves_are_lifts(self)
  } else {
    @reap(copy @parcel, none)
    @phase = :over
  }

  true
}

// Takes some land out of play, and sells the sheaves on it.
fn Game.reap(edit self, land: Parcel, cutter: Farmer?) {
  proved require (every wedge in land { @parcel.has(wedge) }) and is_enclosed(land, @furrow)

  // What's left is in one piece.
  proved require any rest: Parcel {
    is_one_piece(rest, @furrow) and every wedge in @parcel { land.has(wedge) or rest.has(wedge) }
  }

  claim @harvests.size == old @harvests.size + 1
    and every i, it in old @harvests { identical(@harvests[i], it) }
  claim @harvests.last() is some(sale)
    and identical(sale.land, land)
    and sale.cutter == cutter
    and sale.price == old @price
    and @price == price_beyond(sale)
    and @lead() == old @lead() + owed(:poppy, sale) - owed(:cornflower, sale)
  claim every wedge: Wedge {
    @parcel.has(wedge) == ((old @parcel).has(wedge) and not land.has(wedge))
  }

  claim @phase is :steering and identical(@furrow, old @furrow) and identical(@sown, old @sown)
  claim @kind == old @kind

  harvest = Harvest { land, sheaves: sheaves_in(land, @sown), price: @price, cutter }
  @parcel = @parcel.difference(land)
  @price = harvest.next_price()
  @harvests.push(harvest)
  @phase = :steering
}

fn Game.lift(edit self, heading: Heading) -> Bool {
  claim result == (old self).allows(:lift(heading))
  claim if not result { identical(self, old self) }

  // A lift digs nothing, cuts nothing, and changes no coins or price.
  claim @furrow.lines == old @furrow.lines and @parcel == old @parcel
  claim @harvests == old @harvests and @price == old @price
  claim @sown == old @sown and @kind == old @kind

  // The lifter's rival then steers from the new post, and has a step there.
  claim if result {
    @turn() == (old @turn()).rival() and @furrow.anchor == (old @furrow.anchor).toward(heading)
  }

  claim if result { @phase is :steering and @can_go_on() }

  // This sums those up, for the proof of the search's copy of the rules.
  claim if result { made_lift(old self, heading, self) }

  if @phase is not :lifting { return false }
  post = landing(@parcel, @furrow, heading) else return false
  @furrow.lift_to(post)
  @phase = :steering
  proof moves_are_open_steps(self)
  true
}
