// What the team has entered: its concerns, its options and their values. Everything else is worked
// out from this.
import json { Json }

// A value in its concern's own unit.
pub type Amount = Decimal(6)

pub type Hundredths = Decimal(2)
pub type Weight = Hundredths where it >= 0

// The worst and best useful values. `best` is the smaller one when less is better, as with rent.
pub data Useful { worst: Amount, best: Amount }
  where worst != best, "the worst and best values must differ"

// A value that's exactly on a limit meets it.
pub data Limit { at_least: Amount? = none, at_most: Amount? = none }

pub fn Limit.is_set(self) -> Bool { @at_least is not none or @at_most is not none }

pub fn Limit.allows(self, value: Amount) -> Bool {
  (@at_least else value) <= value <= (@at_most else value)
}

pub data Concern {
  name: Text,
  unit: Text = "",
  weight: Weight = 10,
  useful: Useful = Useful { worst: 0, best: 10 },
  limit: Limit = Limit {},
}

// `values` has an entry for each concern, which is none if that cell is blank.
pub data Option { name: Text, values: List<Amount?> }

// A blank cell makes a score a range, and these are its two ends.
pub type End = low | high

pub type Decision {
  pub readonly title: Text = "Untitled decision",
  pub readonly concerns: List<Concern> = [],
  pub readonly options: List<Option> = [],
}
  claim every option in @options { option.values.size == @concerns.size }

pub Decision is Json { is_saved = true }

pub fn Decision.new() -> Decision { Decision {} }

pub fn Decision.set_title(edit self, title: Str) { @title = title }

// Adds a last column, with every cell blank.
pub fn Decision.add_concern(edit self, take concern: Concern) {
  @concerns.push(concern)
  for edit option in @options { option.values.push(none) }
}

pub fn Decision.set_concern(edit self, column: Size, take concern: Concern) {
  require column < @concerns.size

  @concerns[column] = concern
}

pub fn Decision.remove_concern(edit self, column: Size) {
  require column < @concerns.size

  _ = @concerns.remove(column)
  for edit option in @options { _ = option.values.remove(column) }
}

// Adds a last row, with every cell blank.
pub fn Decision.add_option(edit self, name: Str) {
  claim @concerns == old @concerns and @options[..@options.size - 1] == old @options

  @options.push(Option { name, values: List.filled(@concerns.size, none) })
}

pub fn Decision.rename_option(edit self, row: Size, name: Str) {
  require row < @options.size

  @options[row].name = name
}

pub fn Decision.remove_option(edit self, row: Size) {
  require row < @options.size
  claim @concerns == old @concerns and @options == (old @options).without(row)

  _ = @options.remove(row)
}

// `order` has each row once.
pub fn Decision.reorder_options(edit self, order: [Size]) {
  require order.size == @options.size

  @options = order.map(row => copy @options[row])
}

pub fn Decision.set_value(edit self, row: Size, column: Size, value: Amount?) {
  require row < @options.size and column < @concerns.size

  @options[row].values[column] = value
}
