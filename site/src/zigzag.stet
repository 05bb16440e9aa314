// Where each step goes in a chain's picture. Those that go the same way as the first are in the
// upper lane, and those that come back are in the lower one.
import ./steps { Step }

pub data Spot { is_upper: Bool, column: Int }

// A step is two columns wide, and goes at least one column after its cause.
pub fn spots_for(steps: [Step]) -> List<Spot> {
  var spots = List<Spot>()
  for step in steps {
    wanted = match step.cause {
      some(cause) => Spot {
        is_upper: not spots[cause.step].is_upper,
        column: spots[cause.step].column + 1,
      }
      none => Spot { is_upper: true, column: 1 }
    }

    neighbor = spots.last_where(it => it.is_upper == wanted.is_upper)
    first_free = if neighbor is some(it) { it.column + 2 } else { 1 }
    spots.push(Spot { ..wanted, column: max(wanted.column, first_free) })
  }

  spots
}

pub fn columns_needed(spots: [Spot]) -> Int { (spots.map(it => it.column).max() else 0) + 1 }
