// Lays a weight's whole range, which has no top, along a strip of cells. A weight's position is its
// share of the total: 0 is at the left, and the middle is as much as all the others put together.
// So the strip stays still while its own weight moves along it.
import ./analysis { Analysis }
import ./decision { Concern, Hundredths }
import ./flips

// `winners` has the row that wins at the middle of each cell, or none where nothing does. `marker`
// is the cell that the present weight is in, which always shows the present winner.
pub data Picture { winners: List<Size?>, marker: Size }

pub fn picture(analysis: Analysis, column: Size, width: Size) -> Picture {
  require width > 0

  weight = i128(analysis.concerns()[column].weight.units)

  // If nothing else has any weight, every weight above 0 is alike, and any scale will do.
  others = max(total_weight(analysis.concerns()) - weight, 1)
  marker = Size(weight * width / (weight + others))
  winners = List.filled_by(width, cell => {
    if cell == marker { return analysis.winner }

    // Every cell's middle has some share of the total, so its weight mustn't round down to none.
    units = max(others * (2 * cell + 1) / (2 * (width - cell) - 1), 1)
    analysis.strips[column].winner_at(Hundredths.units(Int(min(units, flips.heaviest.units))))
  })

  Picture { winners, marker }
}

// A concern's share of the total weight, to the nearest percent. It's none if that total is 0.
pub fn share(concerns: [Concern], column: Size) -> Int? {
  total = total_weight(concerns)
  if total == 0 { return none }
  Int((i128(concerns[column].weight.units) * 200 + total) / (2 * total))
}

fn total_weight(concerns: [Concern]) -> i128 { concerns.sum(concern => i128(concern.weight.units)) }
