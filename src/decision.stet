// What the team has entered: its concerns, its options and their values. Everything else is worked
// out from this.
import json { Json }

// A value in its concern's own unit.
pub type Amount = Decimal(6)

// What a cell holds: an estimate, or a plain value if its ends are equal.
pub data Value { least: Amount, most: Amount } where least <= most, "the smaller number comes first"

pub fn Value.plain(amount: Amount) -> Value { Value { least: amount, most: amount } }

pub fn Value.is_plain(self) -> Bool { @least == @most }

// A plain value is saved as a bare number.
pub type SavedValue = plain(Amount) | estimate(Ends)
pub data Ends { least: Amount, most: Amount }
pub SavedValue is Json { tag = :untagged }

pub Value is StandIn {
  rejection = "must have the smaller number first"

  fn stand_in(self) -> SavedValue {
    if @is_plain() { :plain(@least) } else { :estimate(Ends { least: @least, most: @most }) }
  }

  fn from_stand_in(take saved: SavedValue) -> Value? {
    match saved {
      :plain(amount) => Value.plain(amount)
      :estimate(Ends { least, most }) => if least <= most { Value { least, most } } else { none }
    }
  }
}

pub type Hundredths = Decimal(2)
pub type Weight = Hundredths where it >= 0

// The worst and best useful values. `best` is the smaller one when less is better, as with rent.
pub data Useful { worst: Amount, best: Amount }
  where worst != best, "the worst and best values must differ"

// A value that's exactly on a limit meets it.
pub data Limit { at_least: Amount? = none, at_most: Amount? = none }

pub fn Limit.is_set(self) -> Bool { @at_least is not none or @at_most is not none }

pub fn Limit.allows(self, value: Amount) -> Bool {
  (@at_least else value) <= value <= (@at_most else value)
}

pub type Check = met | open | failed

pub fn Limit.check(self, cell: Value?) -> Check {
  value = cell else return if @is_set() { :open } else { :met }
  if @allows(value.least) and @allows(value.most) { return :met }

  // If any of an estimate is allowed, the lowest of it that's high enough is.
  lowest = max(value.least, @at_least else value.least)
  if lowest <= value.most and @allows(lowest) { :open } else { :failed }
}

pub data Concern {
  name: Text,
  unit: Text = "",
  weight: Weight = 10,
  useful: Useful = Useful { worst: 0, best: 10 },
  limit: Limit = Limit {},
}

// `values` has an entry for each concern, which is none if that cell is blank.
pub data Option { name: Text, values: List<Value?> }

// A blank or an estimate makes a score a range, and these are its two ends.
pub type End = low | high

pub type Decision {
  pub readonly title: Text = "Untitled decision",
  pub readonly concerns: List<Concern> = [],
  pub readonly options: List<Option> = [],
}
  claim every option in @options { option.values.size == @concerns.size }

pub Decision is Json {
  is_saved = true
  version = 2

  fn upgrade(take old: DecisionV1) -> Decision {
    options = old.options.map(option => Option {
      name: option.name,
      values: option.values.map(cell => cell.map(amount => Value.plain(amount))),
    })

    Decision { title: old.title, concerns: old.concerns, options }
  }
}

// A decision as it was saved before there were estimates.
type DecisionV1 {
  title: Text = "Untitled decision",
  concerns: List<Concern> = [],
  options: List<OptionV1> = [],
}
  claim every option in @options { option.values.size == @concerns.size }

data OptionV1 { name: Text, values: List<Amount?> }
pub DecisionV1 is Json

pub fn Decision.new() -> Decision { Decision {} }

pub fn Decision.set_title(edit self, title: Str) {
  claim @title == title and @concerns == old @concerns and @options == old @options

  @title = title
}

// Adds a last column, with every cell blank.
pub fn Decision.add_concern(edit self, take concern: Concern) {
  claim @title == old @title and @concerns == old @concerns + [concern]
  claim @options.size == old @options.size
  claim every row, was in old @options {
    @options[row].name == was.name and @options[row].values == was.values + [none]
  }

  @concerns.push(concern)
  for edit option in @options { option.values.push(none) }
}

pub fn Decision.set_concern(edit self, column: Size, take concern: Concern) {
  require column < @concerns.size
  claim @concerns == (old @concerns).with_item_at(column, concern)
  claim @title == old @title and @options == old @options

  @concerns[column] = concern
}

pub fn Decision.remove_concern(edit self, column: Size) {
  require column < @concerns.size
  claim @title == old @title and @concerns == (old @concerns).without(column)
  claim @options.size == old @options.size
  claim every row, was in old @options {
    @options[row].name == was.name and @options[row].values == was.values.without(column)
  }

  _ = @concerns.remove(column)
  for edit option in @options { _ = option.values.remove(column) }
}

// Adds a last row, with every cell blank.
pub fn Decision.add_option(edit self, name: Str) {
  claim @concerns == old @concerns and @options[..@options.size - 1] == old @options
  claim @title == old @title and @options[@options.size - 1].name == name
  claim every value in @options[@options.size - 1].values { value is none }

  @options.push(Option { name, values: List.filled(@concerns.size, none) })
}

pub fn Decision.rename_option(edit self, row: Size, name: Str) {
  require row < @options.size
  claim @options == (old @options).with_item_at(row, Option { ..(old @options)[row], name })
  claim @title == old @title and @concerns == old @concerns

  @options[row].name = name
}

pub fn Decision.remove_option(edit self, row: Size) {
  require row < @options.size
  claim @concerns == old @concerns and @options == (old @options).without(row)
  claim @title == old @title

  _ = @options.remove(row)
}

pub fn Decision.reorder_options(edit self, order: [Size]) {
  proved require is_permutation(order, range_list(0, @options.size))
  claim @title == old @title and @concerns == old @concerns
  claim every at, row in order { @options[at] == (old @options)[row] }

  // No option is lost, repeated or parted from its values.
  claim is_permutation(@options, old @options)

  @options = order.map(row => copy @options[row])
}

pub fn Decision.set_value(edit self, row: Size, column: Size, value: Value?) {
  require row < @options.size and column < @concerns.size
  claim @title == old @title and @concerns == old @concerns and @options.size == old @options.size
  claim every at, was in old @options {
    @options[at].name == was.name
      and @options[at].values
        == if at == row { was.values.with_item_at(column, value) } else { was.values }
  }

  @options[row].values[column] = value
}
