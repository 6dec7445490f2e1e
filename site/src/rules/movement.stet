// Where the anchor may go, by a step or a lift. That depends only on the land and the furrow.
import ./furrow { Furrow }
import ./grid { Heading, Post, Side, Wedge, runs_between }
import ./harvest { Sheaf, sheaves_in }
import ./parcel { Parcel, is_enclosed, is_one_piece }

part proofs/ending, proofs/movement

// A step goes to the next post, with the parcel on both sides, so it can't run along the hedge. It
// can't retrace the furrow, or cross it between posts.
pub spec fn may_step(parcel: Parcel, furrow: Furrow, from: Post, heading: Heading) -> Bool {
  opaque

  from.toward(heading) is some(to)
    and (any one in parcel {
      any other in parcel { runs_between(from, to, one, other) }
    })
    and not furrow.has_line(from, to)
    and not furrow.crosses(from, to)
}

pub spec fn has_step(parcel: Parcel, furrow: Furrow, from: Post) -> Bool {
  any heading: Heading { may_step(parcel, furrow, from, heading) }
}

// A lift goes over anything to the next post, which has to be on the hedge or the furrow, and have
// a step through the parcel.
pub spec fn may_lift(parcel: Parcel, furrow: Furrow, heading: Heading) -> Bool {
  furrow.anchor.toward(heading) is some(post)
    and furrow.meets(post)
    and has_step(parcel, furrow, post)
}

// Some of the land is in one of the four squares round this post.
pub spec fn is_beside(land: Parcel, post: Post) -> Bool {
  any wedge in land { is_corner_of_square(post, wedge) }
}

spec fn is_corner_of_square(post: Post, wedge: Wedge) -> Bool {
  0 <= post.x - wedge.column <= 1 and 0 <= post.y - wedge.row <= 1
}

// Where a step ends, and the wedges on its two sides.
pub data Step { to: Post, left: Wedge, right: Wedge }

// A step has to have the parcel on both sides, so it can't run along the hedge.
pub fn step_through(parcel: Parcel, furrow: Furrow, from: Post, heading: Heading) -> Step? {
  proved require is_enclosed(parcel, furrow)
  claim (result is not none) == may_step(parcel, furrow, from, heading)
  claim if result is some(step) { furrow.can_plow(from, step.to) and parcel.has(step.left) }

  proof step_by_its_left(parcel, furrow, from, heading)
  proof sides_go_together(parcel, furrow, from, heading)
  step = Step {
    to: try from.toward(heading),
    left: try from.left_of(heading),
    right: try from.right_of(heading),
  }

  is_inside = parcel.has(step.left) and parcel.has(step.right)
  if is_inside and furrow.can_plow(from, step.to) { step } else { none }
}

pub fn can_step(parcel: Parcel, furrow: Furrow, from: Post) -> Bool {
  proved require is_enclosed(parcel, furrow)
  claim result == has_step(parcel, furrow, from)

  for heading in Heading.all {
    if step_through(parcel, furrow, from, heading) is not none { return true }
  }

  false
}

// The post that a lift comes down on, or none if it can't go that way.
pub fn landing(parcel: Parcel, furrow: Furrow, heading: Heading) -> Post? {
  proved require is_enclosed(parcel, furrow)
  claim result
    == if may_lift(parcel, furrow, heading) { furrow.anchor.toward(heading) } else { none }

  post = try furrow.anchor.toward(heading)
  if furrow.meets(post) and can_step(parcel, furrow, post) { post } else { none }
}

pub fn can_lift(parcel: Parcel, furrow: Furrow) -> Bool {
  proved require is_enclosed(parcel, furrow)
  claim result == any heading: Heading { may_lift(parcel, furrow, heading) }

  for heading in Heading.all {
    if landing(parcel, furrow, heading) is not none { return true }
  }

  false
}
