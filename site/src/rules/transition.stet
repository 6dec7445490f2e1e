// What each move has to do to a game. The main claims are stated in these terms, which never run.
import ./furrow { Furrow, Line }
import ./game { Game, Kind, Move, Phase }
import ./grid { Heading, Wedge }
import ./harvest { Harvest, Sheaf, owed }
import ./movement { has_step, may_lift }
import ./parcel { Half, Parcel }

// Making the move in `before` gives `after`. Game.allows says whether it may be made.
pub spec fn leads_to(before: Game, move: Move, after: Game) -> Bool {
  opaque

  match move {
    :steer(heading) => took_step(before, heading, after)
    :keep(half) => made_choice(before, half, after)
    :lift(heading) => made_lift(before, heading, after)
  }
}

// A step digs one line, and brings a choice just if it reaches the hedge or the furrow.
pub spec fn took_step(before: Game, heading: Heading, after: Game) -> Bool {
  (from, to) = (before.furrow.anchor, after.furrow.anchor)
  from.toward(heading) == to
    and after.furrow.lines == before.furrow.lines + [Line { from, to }]
    and after.parcel == before.parcel
    and after.sown == before.sown
    and after.kind == before.kind
    and after.price == before.price
    and after.lead() == before.lead()
    and after.phase is :steering | :choosing(_)
    and (after.phase is :choosing(_)) == before.furrow.meets(to)
    and if after.phase is :choosing(cut) {
      from.left_of(heading) is some(left) and cut.left.has(left)
    }
}

// A choice sells the other half. The kept half stays in play, or is sold too if the game ends.
pub spec fn made_choice(before: Game, half: Half, after: Game) -> Bool {
  :choosing(cut) = before.phase else return false
  sale = after.harvests.get(before.harvests.size) else return false
  last = after.harvests[after.harvests.size - 1]
  lead = before.lead() + owed(:poppy, sale) - owed(:cornflower, sale)
  price = price_beyond(sale)
  is_kept = if after.phase is not :over {
    after.lead() == lead
      and after.price == price
      and every wedge: Wedge { after.parcel.has(wedge) == cut.land(half).has(wedge) }
  } else {
    last.cutter is none
      and last.price == price
      and after.lead() == lead + owed(:poppy, last) - owed(:cornflower, last)
      and after.price == price_beyond(last)
      and every wedge: Wedge { last.land.has(wedge) == cut.land(half).has(wedge) }
  }

  is_kept
    and after.phase == phase_after_keeping(cut.land(half), before.furrow, before.sown, before.kind)
    and after.kind == before.kind
    and identical(after.furrow, before.furrow)
    and identical(after.sown, before.sown)
    and (every wedge: Wedge { sale.land.has(wedge) == cut.land(half.other()).has(wedge) })
    and sale.price == before.price
    and sale.cutter == before.turn().rival()
}

// What comes next once this land is kept. The anchor is only lifted when it has no step.
pub spec fn phase_after_keeping(land: Parcel, furrow: Furrow, sown: [Sheaf], kind: Kind) -> Phase {
  if every sheaf in sown { not land.has(sheaf.wedge) } { return :over }
  if has_step(land, furrow, furrow.anchor) { return :steering }
  has_landing = any heading: Heading { may_lift(land, furrow, heading) }
  if kind == :full_harvest and has_landing { :lifting } else { :over }
}

// The price once this sale has been made.
pub spec fn price_beyond(sale: Harvest) -> Int {
  if sale.sheaves.is_empty() { sale.price } else { max(sale.price - 1, 1) }
}

// A lift only moves the anchor, and a step comes next.
pub spec fn made_lift(before: Game, heading: Heading, after: Game) -> Bool {
  before.furrow.anchor.toward(heading) == after.furrow.anchor
    and identical(after.furrow.lines, before.furrow.lines)
    and after.parcel == before.parcel
    and after.sown == before.sown
    and after.kind == before.kind
    and after.price == before.price
    and after.lead() == before.lead()
    and after.phase is :steering
}
