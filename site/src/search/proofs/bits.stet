// Lemmas about what the shifts and masks do to each wedge and line.
part of bits

spec fn with_wedge(land: Land, wedge: Wedge) -> Land {
  bit = bit_at(wedge.column, wedge.row)
  match wedge.side {
    :north => Land { ..land, north: land.north | bit }
    :east => Land { ..land, east: land.east | bit }
    :south => Land { ..land, south: land.south | bit }
    :west => Land { ..land, west: land.west | bit }
  }
}

pub proof fn no_land() {
  claim every wedge: Wedge { not Land {}.has(wedge) }
  claim every other: Land { Land {}.within(other).count() == 0 }
}

pub proof fn empty_by_count() {
  claim every land: Land { land.is_empty() == (land.count() == 0) } by {
    // Each of the four words counts 0 just when it's empty.
    zero_by_count(land.north)
    zero_by_count(land.east)
    zero_by_count(land.south)
    zero_by_count(land.west)
  }
}

proof fn zero_by_count(word: u64) { claim (word == 0) == (word.count_ones() == 0) by bits }

pub proof fn no_lines() {
  claim every a: Post, b: Post { not Lines {}.has(a, b) }
}

proof fn one_more_wedge(land: Land, wedge: Wedge) {
  spec more = with_wedge(land, wedge)

  require land.is_in_field()

  claim more.is_in_field()
  claim every it: Wedge { more.has(it) == (land.has(it) or it == wedge) }

  claim every other: Land {
    land.has(wedge)
      or more.within(other).count() == land.within(other).count() + Int(other.has(wedge))
  } by {
    at = 8 * wedge.row + wedge.column

    // The new bit is in one of these four words.
    one_more_bit(land.north, other.north, at)
    one_more_bit(land.east, other.east, at)
    one_more_bit(land.south, other.south, at)
    one_more_bit(land.west, other.west, at)
  }
}

proof fn one_more_bit(word: u64, mask: u64, at: Int) {
  require 0 <= at < 64
  claim has_bit(word, at)
    or Int(((word | (u64(1) << at)) & mask).count_ones())
      == Int((word & mask).count_ones()) + Int(has_bit(mask, at))
}

pub proof fn land_by_wedges(land: Land, other: Land) {
  claim every wedge: Wedge {
    land.within(other).has(wedge) == (land.has(wedge) and other.has(wedge))
      and land.without(other).has(wedge) == (land.has(wedge) and not other.has(wedge))
  }

  claim if land.is_in_field() {
    land.without(other).is_in_field() and other.within(land).is_in_field()
  }
}

spec fn crosses_over(land: Land, plowed: Lines, border: Border) -> Bool {
  land.has(border.beyond) and not plowed.has(border.from, border.to)
}

proof fn spread_to(land: Land, plowed: Lines, wedge: Wedge) {
  require land.is_in_field()
  claim land.spread(plowed).has(wedge)
    == (land.has(wedge) or any border in wedge.borders() { crosses_over(land, plowed, border) })

  borders = wedge.borders()
  (column, row, at) = (wedge.column, wedge.row, 8 * wedge.row + wedge.column)
  (north, east, south, west) = (
    has_bit(land.north, at),
    has_bit(land.east, at),
    has_bit(land.south, at),
    has_bit(land.west, at),
  )
  (falling, rising) = (not has_bit(plowed.falling, at), not has_bit(plowed.rising, at))
  (first, second, third) = match wedge.side {
    :north => (
      west and falling,
      east and rising,
      row > 0 and has_bit(land.south, at - 8) and not has_bit(plowed.top, at),
    )
    :east => (
      north and rising,
      south and falling,
      column < 6 and has_bit(land.west, at + 1) and not has_bit(plowed.left, at + 1),
    )
    :south => (
      east and falling,
      west and rising,
      row < 5 and has_bit(land.north, at + 8) and not has_bit(plowed.top, at + 8),
    )
    :west => (
      south and rising,
      north and falling,
      column > 0 and has_bit(land.east, at - 1) and not has_bit(plowed.left, at),
    )
  }

  prove land.spread(plowed).has(wedge) == (land.has(wedge) or first or second or third)

  prove first == crosses_over(land, plowed, borders[0])
  prove second == crosses_over(land, plowed, borders[1])
  prove third == (borders.size > 2 and crosses_over(land, plowed, borders[2]))
}

proof fn flood_goes_on(land: Land, start: Land, parcel: Land, plowed: Lines) {
  spec next = land.spread(plowed).within(parcel)

  require parcel.is_in_field() and is_flooding(land, start, parcel, plowed)

  claim is_flooding(next, start, parcel, plowed)
  claim if next == land { is_flood(land, start, parcel, plowed) }

  land_by_wedges(parcel, land.spread(plowed))
  prove every wedge: Wedge {
    land.spread(plowed).has(wedge)
      == (land.has(wedge)
        or any other: Wedge { land.has(other) and plowed.leave_open(wedge, other) })
  } by {
    spread_to(land, plowed, wedge)
  }
}

// Land that loses a wedge gets lighter.
spec fn Land.weight(self) -> Int { Int(@north) + Int(@east) + Int(@south) + Int(@west) }

proof fn flood_grows(land: Land, parcel: Land, plowed: Lines) {
  spec spread = land.spread(plowed)
  spec next = spread.within(parcel)
  claim next.without(parcel).weight() == 0
  claim if next != land and land.without(parcel).weight() == 0 {
    parcel.without(next).weight() < parcel.without(land).weight()
  }

  if land.without(parcel).weight() == 0 {
    word_grows(land.north, spread.north, parcel.north)
    word_grows(land.east, spread.east, parcel.east)
    word_grows(land.south, spread.south, parcel.south)
    word_grows(land.west, spread.west, parcel.west)
  }
}

proof fn word_grows(word: u64, spread: u64, mask: u64) {
  spec (before, after) = (Int(mask & ~word), Int(mask & ~(spread & mask)))

  require word & ~mask == 0 and word & ~spread == 0

  claim after <= before and (after < before or (spread & mask) == word) by bits
}

pub proof fn one_more_line(plowed: Lines, more: Lines, from: Post, to: Post) {
  spec line = line_between(from, to)

  require from.is_next_to(to)
  require more == Lines {
    top: plowed.top | line.top,
    left: plowed.left | line.left,
    falling: plowed.falling | line.falling,
    rising: plowed.rising | line.rising,
  }

  claim every a: Post, b: Post {
    if a.is_next_to(b) {
      more.has(a, b) == (plowed.has(a, b) or (a, b) == (from, to) or (a, b) == (to, from))
    }
  }
}

pub proof fn line_is_blocked(plowed: Lines, from: Post, to: Post) {
  spec (a, b) = (Post { x: from.x, y: to.y }, Post { x: to.x, y: from.y })

  require from.is_next_to(to)

  claim plowed.block(line_between(from, to)) == (plowed.has(from, to) or plowed.has(a, b))
}
