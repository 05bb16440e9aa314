// Where each step goes in a chain's picture. Those that go the same way as the first are in the
// upper lane, and those that come back are in the lower one.
import ./steps { Step }

pub data Spot { is_upper: Bool, column: Int }

// A step is two columns wide, and goes at least one column after its cause.
pub fn spots_for(steps: [Step]) -> List<Spot> {
  var spots = List<Spot>()
  for step in steps {
    wanted = match step.cause {
      some(cause) => Spot {
        is_upper: not spots[cause.step].is_upper,
        column: spots[cause.step].column + 1,
      }
      none => Spot { is_upper: true, column: 1 }
    }

    neighbor = spots.last_where(it => it.is_upper == wanted.is_upper)
    first_free = if neighbor is some(it) { it.column + 2 } else { 1 }
    spots.push(Spot { ..wanted, column: max(wanted.column, first_free) })
  }

  spots
}

// In pixels, from the top: a lane, a row of labels, the part where lines cross, and the same again.
// picture.css has the same heights.
const icon_middle = 16
const label_row = 30
const crossing = 44
pub const gap_height = label_row + crossing + label_row

// `y` is in pixels below the upper lane.
pub data Corner { column: Int, y: Int }

// The line from a cause to the step that it displaces. It leaves by the cause's side, to pass
// between two labels, and only slants where there are none. It ends in the step's own column, where
// its label is.
pub fn line_between(cause: Spot, step: Spot) -> List<Corner> {
  corners: List<Corner> = [
    Corner { column: cause.column, y: -icon_middle },
    Corner { column: cause.column + 1, y: -icon_middle },
    Corner { column: cause.column + 1, y: label_row },
    Corner { column: step.column, y: label_row + crossing },
    Corner { column: step.column, y: gap_height },
  ]

  if cause.is_upper { corners } else { corners.map(it => Corner { ..it, y: gap_height - it.y }) }
}

pub fn columns_needed(spots: [Spot]) -> Int { (spots.map(it => it.column).max() else 0) + 1 }
