// Finds out whether the furrow has cut a parcel in two.
import ./furrow { Furrow, Line, is_reached }
import ./grid { Heading, Post, Wedge, adjoin, runs_between }

part proofs/parcel, proofs/pieces, proofs/shading

pub type Parcel = Set<Wedge>

// The halves are named for the sides of the step that completed the cut.
pub type Half = left | right
pub data Cut { left: Parcel, right: Parcel }

pub fn Half.other(self) -> Half {
  if self == :left { :right } else { :left }
}

// The players know the halves as 1 and 2.
pub fn Half.number(self) -> Int { Int(self) + 1 }

pub fn Cut.land(self, half: Half) -> read Parcel {
  if half == :left { @left } else { @right }
}

// Every wedge of the parcel is in exactly one half, and neither half is empty.
pub spec fn divides(cut: Cut, parcel: Parcel) -> Bool {
  (every wedge: Wedge {
    parcel.has(wedge) == (cut.left.has(wedge) or cut.right.has(wedge))
  })
    and (every wedge in cut.left { not cut.right.has(wedge) })
    and not cut.left.is_empty()
    and not cut.right.is_empty()
}

// The two wedges share an edge, and the furrow doesn't run along it.
pub spec fn is_open(one: Wedge, other: Wedge, furrow: Furrow) -> Bool {
  opaque

  adjoin(one, other) and every a: Post, b: Post {
    if runs_between(a, b, one, other) { not furrow.has_line(a, b) }
  }
}

// Wherever this wedge of the part meets the rest of the parcel, the furrow runs between them.
spec fn is_fenced_at(wedge: Wedge, part: Parcel, parcel: Parcel, furrow: Furrow) -> Bool {
  every other in parcel {
    if is_open(wedge, other, furrow) { part.has(other) }
  }
}

pub spec fn is_fenced(part: Parcel, parcel: Parcel, furrow: Furrow) -> Bool {
  every wedge in part { is_fenced_at(wedge, part, parcel, furrow) }
}

// The furrow runs all round this land, except where the hedge does.
pub spec fn is_enclosed(land: Parcel, furrow: Furrow) -> Bool {
  every wedge in land {
    every other: Wedge {
      if is_open(wedge, other, furrow) { land.has(other) }
    }
  }
}

// The furrow doesn't fence any of this land off from the rest.
pub spec fn is_one_piece(land: Parcel, furrow: Furrow) -> Bool {
  opaque

  every part: Parcel {
    if is_enclosed(part, furrow) {
      every one in land {
        every other in land { part.has(one) == part.has(other) }
      }
    }
  }
}

// The furrow doesn't fence `start` off from any of the land, wherever one tries to draw the line.
pub spec fn is_joined(start: Wedge, land: Parcel, parcel: Parcel, furrow: Furrow) -> Bool {
  every part: Parcel {
    if part.has(start) and is_fenced(part, parcel, furrow) {
      every wedge in land { part.has(wedge) }
    }
  }
}

// The wedges of the parcel that adjoin this one, with no furrow between.
fn exits(wedge: Wedge, parcel: Parcel, furrow: Furrow) -> List<Wedge> {
  claim every other: Wedge {
    result.has(other) == (parcel.has(other) and is_open(wedge, other, furrow))
  }

  wedge.borders()
    .filter(border => parcel.has(border.beyond) and not furrow.joins(border.from, border.to))
    .map(border => border.beyond)
}

// All of the parcel that someone could walk to from `start` without stepping over the furrow.
fn reach(parcel: Parcel, furrow: Furrow, start: Wedge) -> Parcel {
  proved require parcel.has(start)
  claim result.has(start) and every wedge in result { parcel.has(wedge) }
  claim is_fenced(result, parcel, furrow)
  claim is_joined(start, result, parcel, furrow)

  var reached = Set.of([start])
  var waiting: List<Wedge> = [start]
  loop {
    invariant reached.has(start) and every wedge in reached { parcel.has(wedge) }
    invariant every wedge in waiting { reached.has(wedge) }
    invariant every wedge in reached {
      waiting.has(wedge) or is_fenced_at(wedge, reached, parcel, furrow)
    }

    invariant is_joined(start, reached, parcel, furrow)

    next = waiting.pop() else return reached
    found = exits(next, parcel, furrow).filter(exit => not reached.has(exit))
    reached.extend(found)
    waiting.extend(found)
  }
}

// `left` is a wedge on the left of the furrow's latest step.
pub fn find_cut(parcel: Parcel, furrow: Furrow, left: Wedge) -> Cut? {
  proved require parcel.has(left)

  // The parcel splits only when the cut is complete, and always does then.
  claim if result is some(cut) { divides(cut, parcel) and is_fenced(cut.left, parcel, furrow) }
  claim if result is some(cut) {
    cut.left.has(left) and is_joined(left, cut.left, parcel, furrow)
  }

  claim if result is none { is_joined(left, parcel, parcel, furrow) }

  reached = reach(parcel, furrow, left)
  rest = parcel.difference(reached)
  if rest.is_empty() { none } else { Cut { left: reached, right: rest } }
}
