// Scatters the sheaves. A field's number decides where they stand, so it can be played again.
import random
import ./grid { Side, Wedge, columns, rows }
import ./harvest { Farmer, Sheaf }

pub const sheaves_each = 16

pub type FieldNumber = Int where 1 <= it <= 9999, "Fields are numbered from 1 to 9999."

// The south is the north's mirror image with the owners swapped, and the anchor starts on the line
// between them, so the layout favors neither farmer.
pub fn sow(number: FieldNumber) -> List<Sheaf> {
  claim every farmer: Farmer { result.count(sheaf => sheaf.owner == farmer) == 16 }
  claim result.all_distinct(sheaf => (sheaf.wedge.column, sheaf.wedge.row))
  claim every sheaf in result {
    any twin in result { are_twins(sheaf, twin) }
  }

  var rng = random.new(number)
  northern_squares = List.filled_by(columns * rows / 2, i => (i % columns, i / columns))
  var sheaves = List<Sheaf>()
  squares = rng.sample(northern_squares, sheaves_each)
  for at, (column, row) in squares {
    invariant every farmer: Farmer { sheaves.count(it => it.owner == farmer) == at }
    invariant every it in sheaves {
      squares[..at].has((it.wedge.column, min(it.wedge.row, rows - 1 - it.wedge.row)))
    }

    wedge = Wedge { column, row, side: Side.all[rng.below(4)] }
    sheaf = Sheaf { wedge, owner: Farmer.all[rng.below(2)] }
    sheaves.extend([sheaf, mirrored(sheaf)])
  }

  sheaves
}

// They have different owners, and would lie on each other if the field were folded along its
// middle.
spec fn are_twins(a: Sheaf, b: Sheaf) -> Bool {
  a.owner != b.owner
    and a.wedge.column == b.wedge.column
    and a.wedge.row + b.wedge.row == rows - 1
    and a.wedge.side.dx == b.wedge.side.dx
    and a.wedge.side.dy == -b.wedge.side.dy
}

fn mirrored(sheaf: Sheaf) -> Sheaf {
  claim are_twins(sheaf, result)

  side: Side = match sheaf.wedge.side {
    :north => :south
    :south => :north
    else => sheaf.wedge.side
  }

  wedge = Wedge { column: sheaf.wedge.column, row: rows - 1 - sheaf.wedge.row, side }
  Sheaf { wedge, owner: sheaf.owner.rival() }
}
