// Land and furrows as words with a bit for each square, so that the search can flood a whole parcel
// in a few shifts. A row takes eight bits, of which the last is always clear.
import ../rules/grid { Border, Post, Wedge }

part proofs/bits

const row_bits = 8

// There's a word for the wedges on each side of the squares.
pub data Land { north: u64 = 0, east: u64 = 0, south: u64 = 0, west: u64 = 0 }

// The squares that are plowed along their top or left edge, or along a diagonal: \ or /.
pub data Lines { top: u64 = 0, left: u64 = 0, falling: u64 = 0, rising: u64 = 0 }

// A square has the same index as the post at its north-west corner.
pub fn index_of(x: Int, y: Int) -> Int { y * row_bits + x }

pub fn bit_at(x: Int, y: Int) -> u64 { u64(1) << index_of(x, y) }

pub spec fn Land.has(self, wedge: Wedge) -> Bool {
  opaque

  word = match wedge.side {
    :north => @north
    :east => @east
    :south => @south
    :west => @west
  }

  has_bit(word, 8 * wedge.row + wedge.column)
}

// No bit is set for a square that's outside the field.
pub spec fn Land.is_in_field(self) -> Bool {
  (@north | @east | @south | @west) & 0x7f7f_7f7f_7f7f == (@north | @east | @south | @west)
}

// This is for posts that are next to each other.
pub spec fn Lines.has(self, a: Post, b: Post) -> Bool {
  opaque

  word = if a.y == b.y {
    @top
  } else if a.x == b.x {
    @left
  } else if (a.x < b.x) == (a.y < b.y) {
    @falling
  } else {
    @rising
  }

  has_bit(word, 8 * min(a.y, b.y) + min(a.x, b.x))
}

// The wedges share a border that isn't one of these lines.
pub spec fn Lines.leave_open(self, one: Wedge, other: Wedge) -> Bool {
  opaque

  any border in one.borders() { border.beyond == other and not @has(border.from, border.to) }
}

pub fn land_of(wedges: [Wedge]) -> Land {
  claim result.is_in_field() and every wedge: Wedge { result.has(wedge) == wedges.has(wedge) }
  claim if wedges.all_distinct(it => it) {
    every other: Land {
      result.within(other).count() == wedges.count(it => other.has(it))
    }
  }

  var land = Land {}
  proof no_land()
  for at, wedge in wedges {
    invariant land.is_in_field() and every it: Wedge { land.has(it) == wedges[..at].has(it) }
    invariant if wedges.all_distinct(it => it) {
      every other: Land {
        land.within(other).count() == wedges[..at].count(it => other.has(it))
      }
    }

    proof one_more_wedge(land, wedge)
    spec before = land
    bit = bit_at(wedge.column, wedge.row)
    match wedge.side {
      :north => land.north |= bit
      :east => land.east |= bit
      :south => land.south |= bit
      :west => land.west |= bit
    }

    prove land == with_wedge(before, wedge)
  }

  land
}

pub fn Land.within(self, other: Land) -> Land {
  Land {
    north: @north & other.north,
    east: @east & other.east,
    south: @south & other.south,
    west: @west & other.west,
  }
}

pub fn Land.without(self, other: Land) -> Land {
  @within(Land { north: ~other.north, east: ~other.east, south: ~other.south, west: ~other.west })
}

pub fn Land.is_empty(self) -> Bool { (@north | @east | @south | @west) == 0 }

pub fn Land.count(self) -> Int {
  Int(@north.count_ones()) + @east.count_ones() + @south.count_ones() + @west.count_ones()
}

// The line between two posts that are next to each other.
pub fn line_between(a: Post, b: Post) -> Lines {
  bit = bit_at(min(a.x, b.x), min(a.y, b.y))
  if a.y == b.y { return Lines { top: bit } }
  if a.x == b.x { return Lines { left: bit } }
  if (a.x < b.x) == (a.y < b.y) { Lines { falling: bit } } else { Lines { rising: bit } }
}

pub fn Lines.add(edit self, other: Lines) {
  @top |= other.top
  @left |= other.left
  @falling |= other.falling
  @rising |= other.rising
}

// Whether plowing `line` would retrace or cross one of these.
pub fn Lines.block(self, line: Lines) -> Bool {
  diagonals = (@falling | @rising) & (line.falling | line.rising)
  ((@top & line.top) | (@left & line.left) | diagonals) != 0
}

// Spreads through the parcel until it's stopped by the plowed lines on every side.
pub fn Land.flooded(self, parcel: Land, plowed: Lines) -> Land {
  claim if @is_in_field() and parcel.is_in_field() { is_flood(result, self, parcel, plowed) }

  var land = self
  loop {
    // The first round drops any land that's outside the parcel, and each later one adds some.
    decreases (land.without(parcel).weight(), parcel.without(land).weight())
    invariant if @is_in_field() and parcel.is_in_field() { is_flooding(land, self, parcel, plowed) }

    spread = land.spread(plowed).within(parcel)
    proof if @is_in_field() and parcel.is_in_field() { flood_goes_on(land, self, parcel, plowed) }
    proof flood_grows(land, parcel, plowed)
    if spread == land { return land }
    land = spread
  }
}

// Adds the wedges that are one open border away.
inline fn Land.spread(self, plowed: Lines) -> Land {
  (top, left, falling, rising) = (~plowed.top, ~plowed.left, ~plowed.falling, ~plowed.rising)
  Land { north, east, south, west } = self
  Land {
    north: north | (east & rising) | (west & falling) | ((south <<% row_bits) & top),
    east: east | (north & rising) | (south & falling) | ((west & left) >> 1),
    south: south | (west & rising) | (east & falling) | ((north & top) >> row_bits),
    west: west | (south & rising) | (north & falling) | ((east <<% 1) & left),
  }
}

// The land has only what could be walked to from `start`, and all of `start` that's in the parcel.
spec fn is_flooding(land: Land, start: Land, parcel: Land, plowed: Lines) -> Bool {
  land.is_in_field()
    and (every wedge: Wedge {
      if start.has(wedge) and parcel.has(wedge) { land.has(wedge) }
    })
    and every part: Set<Wedge> {
      if plowed.enclose(part) and every wedge: Wedge {
        if start.has(wedge) { part.has(wedge) }
      } {
        every wedge: Wedge {
          if land.has(wedge) { part.has(wedge) }
        }
      }
    }
}

pub spec fn Lines.enclose(self, part: Set<Wedge>) -> Bool {
  every one: Wedge, other: Wedge {
    if part.has(other) and @leave_open(one, other) { part.has(one) }
  }
}

// And there's nowhere left in the parcel to walk to.
pub spec fn is_flood(land: Land, start: Land, parcel: Land, plowed: Lines) -> Bool {
  is_flooding(land, start, parcel, plowed) and every one: Wedge, other: Wedge {
    if parcel.has(one) and land.has(other) and plowed.leave_open(one, other) { land.has(one) }
  }
}
