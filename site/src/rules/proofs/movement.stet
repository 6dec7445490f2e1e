// Lemmas about which steps are open.
part of movement

pub proof fn step_by_its_left(land: Parcel, furrow: Furrow, from: Post, heading: Heading) {
  require is_enclosed(land, furrow)
  claim may_step(land, furrow, from, heading)
    == (from.toward(heading) is some(to)
      and from.left_of(heading) is some(left)
      and from.right_of(heading) is not none
      and land.has(left)
      and not furrow.has_line(from, to)
      and not furrow.crosses(from, to))

  unfold may_step(land, furrow, from, heading)
  if from.toward(heading) is some(to) and not furrow.crosses(from, to) {
    parcel.step_has_two_sides(furrow, from, heading, to)
    if from.left_of(heading) is some(left) and from.right_of(heading) is some(right) {
      parcel.open_across(furrow, from, to, left, right)
    }
  }
}

// A step that hasn't been taken has the parcel on both of its sides, or on neither.
proof fn sides_go_together(land: Parcel, furrow: Furrow, from: Post, heading: Heading) {
  require is_enclosed(land, furrow)
  claim if from.toward(heading) is some(to)
      and from.left_of(heading) is some(left)
      and from.right_of(heading) is some(right) {
    furrow.has_line(from, to) or land.has(left) == land.has(right)
  }

  if from.toward(heading) is some(to)
      and from.left_of(heading) is some(left)
      and from.right_of(heading) is some(right) {
    parcel.open_across(furrow, from, to, left, right)
  }
}

pub proof fn same_land_same_play(land: Parcel, same: Parcel, furrow: Furrow) {
  require every wedge: Wedge { land.has(wedge) == same.has(wedge) }
  claim every from: Post, heading: Heading {
    may_step(land, furrow, from, heading) == may_step(same, furrow, from, heading)
  }
}
