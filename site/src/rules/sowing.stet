// Scatters the sheaves. A field's number decides where they stand, so it can be played again.
import random
import ./grid { Side, Wedge, columns, rows }
import ./harvest { Farmer, Sheaf }

pub const sheaves_each = 16

pub type FieldNumber = Int where 1 <= it <= 9999, "Fields are numbered from 1 to 9999."

// The south is the north's mirror image with the owners swapped, and the anchor starts on the line
// between them, so the layout favors neither farmer.
pub fn sow(number: FieldNumber) -> List<Sheaf> {
  var rng = random.new(number)
  northern_squares = List.filled_by(columns * rows / 2, i => (i % columns, i / columns))
  var sheaves = List<Sheaf>()
  for (column, row) in rng.sample(northern_squares, sheaves_each) {
    wedge = Wedge { column, row, side: Side.all[rng.below(4)] }
    sheaf = Sheaf { wedge, owner: Farmer.all[rng.below(2)] }
    sheaves.extend([sheaf, mirrored(sheaf)])
  }

  sheaves
}

fn mirrored(sheaf: Sheaf) -> Sheaf {
  side: Side = match sheaf.wedge.side {
    :north => :south
    :south => :north
    else => sheaf.wedge.side
  }

  wedge = Wedge { column: sheaf.wedge.column, row: rows - 1 - sheaf.wedge.row, side }
  Sheaf { wedge, owner: sheaf.owner.rival() }
}
