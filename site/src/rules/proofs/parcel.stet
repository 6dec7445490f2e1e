// Lemmas about which wedges the furrow parts.
part of parcel

proof fn open_both_ways(one: Wedge, other: Wedge, furrow: Furrow) {
  about is_open(one, other, furrow)
  claim is_open(one, other, furrow) == is_open(other, one, furrow)

  unfold is_open(one, other, furrow)
  unfold is_open(other, one, furrow)
}

// Only one step runs along any edge.
pub proof fn open_across(furrow: Furrow, a: Post, b: Post, one: Wedge, other: Wedge) {
  require runs_between(a, b, one, other)
  claim is_open(one, other, furrow) == not furrow.has_line(a, b)

  unfold is_open(one, other, furrow)
}

// The furrow has gone one step further.
pub spec fn extends(after: Furrow, before: Furrow) -> Bool {
  after.lines == before.lines + [Line { from: before.anchor, to: after.anchor }]
}

pub proof fn a_step_closes_its_edges(before: Furrow, after: Furrow) {
  require extends(after, before)
  claim every one: Wedge, other: Wedge {
    is_open(one, other, after)
      == (is_open(one, other, before) and not runs_between(before.anchor, after.anchor, one, other))
  } by {
    unfold is_open(one, other, before)
    unfold is_open(one, other, after)
  }
}

pub spec fn is_near(one: Wedge, other: Wedge, furrow: Furrow) -> Bool {
  one == other or is_open(one, other, furrow)
}

// One is on the left of the step and the other on its right, or just beyond those that are.
pub spec fn flank(one: Wedge, other: Wedge, from: Post, heading: Heading, furrow: Furrow) -> Bool {
  from.left_of(heading) is some(left)
    and from.right_of(heading) is some(right)
    and is_near(left, one, furrow)
    and is_near(right, other, furrow)
}

// A diagonal step has two wedges on each side, and nothing parts those from each other.
pub proof fn step_has_two_sides(furrow: Furrow, from: Post, heading: Heading, to: Post) {
  require from.toward(heading) == to and not furrow.crosses(from, to)
  claim every one: Wedge, other: Wedge {
    if runs_between(from, to, one, other) {
      flank(one, other, from, heading, furrow) or flank(other, one, from, heading, furrow)
    }
  } by {
    edge_is_flanked(furrow, from, heading, to, one, other)
  }

  claim if from.left_of(heading) is some(left) and from.right_of(heading) is some(right) {
    runs_between(from, to, left, right)
  }
}

proof fn edge_is_flanked(
  furrow: Furrow,
  from: Post,
  heading: Heading,
  to: Post,
  one: Wedge,
  other: Wedge,
) {
  require from.toward(heading) == to
    and not furrow.crosses(from, to)
    and runs_between(from, to, one, other)
  claim flank(one, other, from, heading, furrow) or flank(other, one, from, heading, furrow)

  (a, b) = (Post { x: from.x, y: to.y }, Post { x: to.x, y: from.y })
  if from.left_of(heading) is some(left) and from.right_of(heading) is some(right) {
    if (one, other) == (left, right) or (one, other) == (right, left) { return }
    prove from.x != to.x and from.y != to.y
    if runs_between(a, b, left, one) {
      prove runs_between(a, b, right, other)
      open_across(furrow, a, b, left, one)
    } else {
      prove runs_between(a, b, right, one) and runs_between(a, b, left, other)
    }
  }
}

// Only proofs call this. They can't use Set.of, which isn't known to return.
pub fn parcel_of(wedges: [Wedge]) -> Parcel {
  require wedges.size <= u32.max_value()
  claim every wedge: Wedge { result.has(wedge) == wedges.has(wedge) }

  var parcel = Parcel()
  for wedge in wedges { parcel.add(wedge) }

  parcel
}
