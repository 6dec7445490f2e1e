// Land and furrows as words with a bit for each square, so that the search can flood a whole parcel
// in a few shifts. A row takes eight bits, of which the last is always clear.
import ../rules/grid { Post, Wedge }

const row_bits = 8

// There's a word for the wedges on each side of the squares.
pub data Land { north: u64 = 0, east: u64 = 0, south: u64 = 0, west: u64 = 0 }

// The squares that are plowed along their top or left edge, or along a diagonal: \ or /.
pub data Lines { top: u64 = 0, left: u64 = 0, falling: u64 = 0, rising: u64 = 0 }

// A square has the same index as the post at its north-west corner.
pub fn index_of(x: Int, y: Int) -> Int { y * row_bits + x }

pub fn bit_at(x: Int, y: Int) -> u64 { u64(1) << index_of(x, y) }

pub fn land_of(wedges: [Wedge]) -> Land {
  var land = Land {}
  for wedge in wedges {
    bit = bit_at(wedge.column, wedge.row)
    match wedge.side {
      :north => land.north |= bit
      :east => land.east |= bit
      :south => land.south |= bit
      :west => land.west |= bit
    }
  }

  land
}

pub fn Land.within(self, other: Land) -> Land {
  Land {
    north: @north & other.north,
    east: @east & other.east,
    south: @south & other.south,
    west: @west & other.west,
  }
}

pub fn Land.without(self, other: Land) -> Land {
  @within(Land { north: ~other.north, east: ~other.east, south: ~other.south, west: ~other.west })
}

pub fn Land.is_empty(self) -> Bool { (@north | @east | @south | @west) == 0 }

pub fn Land.count(self) -> Int {
  Int(@north.count_ones()) + @east.count_ones() + @south.count_ones() + @west.count_ones()
}

// The line between two posts that are next to each other.
pub fn line_between(a: Post, b: Post) -> Lines {
  bit = bit_at(min(a.x, b.x), min(a.y, b.y))
  if a.y == b.y { return Lines { top: bit } }
  if a.x == b.x { return Lines { left: bit } }
  if (a.x < b.x) == (a.y < b.y) { Lines { falling: bit } } else { Lines { rising: bit } }
}

pub fn Lines.add(edit self, other: Lines) {
  @top |= other.top
  @left |= other.left
  @falling |= other.falling
  @rising |= other.rising
}

// Whether plowing `line` would retrace or cross one of these.
pub fn Lines.block(self, line: Lines) -> Bool {
  diagonals = (@falling | @rising) & (line.falling | line.rising)
  ((@top & line.top) | (@left & line.left) | diagonals) != 0
}

// Spreads through the parcel until it's stopped by the plowed lines on every side.
pub fn Land.flooded(self, parcel: Land, plowed: Lines) -> Land {
  (top, left, falling, rising) = (~plowed.top, ~plowed.left, ~plowed.falling, ~plowed.rising)
  var land = self
  loop {
    Land { north, east, south, west } = land
    spread = Land {
      north: north | (east & rising) | (west & falling) | ((south <<% row_bits) & top),
      east: east | (north & rising) | (south & falling) | ((west & left) >> 1),
      south: south | (west & rising) | (east & falling) | ((north & top) >> row_bits),
      west: west | (south & rising) | (north & falling) | ((east <<% 1) & left),
    }.within(parcel)

    if spread == land { return land }
    land = spread
  }
}
