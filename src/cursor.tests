import ./samples { decision_of, offices }

fn after(decision: Decision, start: Field, directions: [Direction]) -> Field {
  var field = start
  for direction in directions { field = moved(decision, field, direction) }
  field
}

test "down runs from the title through the settings to the last option" {
  expect after(offices(), :title, List.filled(3, :down)) == :setting(0, :weight)
  expect after(offices(), :title, List.filled(7, :down)) == :value(0, 0)
  expect after(offices(), :title, List.filled(50, :down)) == :value(3, 0)
  expect after(offices(), :value(3, 2), List.filled(50, :up)) == :title
}

test "a row runs from its name to its last value" {
  expect after(offices(), :option_name(1), List.filled(9, :right)) == :value(1, 2)
  expect after(offices(), :value(1, 2), List.filled(9, :left)) == :option_name(1)
}

test "with no concerns, the names are next to the title" {
  bare = decision_of([], [("a", [])])
  expect moved(bare, :title, :down) == :option_name(0)
    and moved(bare, :option_name(0), :up) == :title
}

test "the cursor stays on the table" (directions: List<Direction>) {
  for decision in [offices(), Decision.new(), decision_of([], [("a", [])])] {
    expect is_in(decision, after(decision, :title, directions))
  }
}

test "a cursor whose row or column has gone moves to one that's left" {
  expect nearest(offices(), :value(9, 9)) == :value(3, 2)
  expect nearest(offices(), :setting(3, :best)) == :setting(2, :best)
  expect nearest(decision_of(offices().concerns, []), :value(0, 1)) == :setting(1, :limit)
  expect nearest(Decision.new(), :value(0, 0)) == :title
}
