// Moving among a decision's fields. The title is at the top, then each concern's settings, and then
// the options, whose names are to the left of their values.
import ./decision { Decision }
import ./fields { Field, Setting }

pub type Direction = up | down | left | right

// The field next to this one, or the same one at an edge.
pub fn moved(decision: Decision, field: Field, direction: Direction) -> Field {
  next = neighbor(field, direction)
  if is_in(decision, next) { return next }

  // With no concerns there are no settings, so the names come straight after the title.
  match (field, direction) {
    (:title, :down) => nearest(decision, :option_name(0))
    (:option_name(0), :up) => :title
    else => field
  }
}

fn neighbor(field: Field, direction: Direction) -> Field {
  match (field, direction) {
    (:title, :down) => :setting(0, :heading)

    (:setting(_, :heading), :up) => :title
    (:setting(column, :limit), :down) => :value(0, column)
    (:setting(column, setting), :up) => :setting(column, Setting.all[Int(setting) - 1])
    (:setting(column, setting), :down) => :setting(column, Setting.all[Int(setting) + 1])
    (:setting(column, setting), :left) if column > 0 => :setting(column - 1, setting)
    (:setting(column, setting), :right) => :setting(column + 1, setting)

    (:option_name(0), :up) => :setting(0, :limit)
    (:option_name(row), :up) => :option_name(row - 1)
    (:option_name(row), :down) => :option_name(row + 1)
    (:option_name(row), :right) => :value(row, 0)

    (:value(0, column), :up) => :setting(column, :limit)
    (:value(row, 0), :left) => :option_name(row)
    (:value(row, column), :up) => :value(row - 1, column)
    (:value(row, column), :down) => :value(row + 1, column)
    (:value(row, column), :left) => :value(row, column - 1)
    (:value(row, column), :right) => :value(row, column + 1)

    else => field
  }
}

pub fn is_in(decision: Decision, field: Field) -> Bool {
  (field.row() else -1) < decision.options.size
    and (field.column() else -1) < decision.concerns.size
}

// The field itself, or one close by if its row or column has gone.
pub fn nearest(decision: Decision, field: Field) -> Field {
  claim is_in(decision, result)

  row = field.row().map(wanted => min(wanted, decision.options.size - 1)) else -1
  column = field.column().map(wanted => min(wanted, decision.concerns.size - 1)) else -1
  if row >= 0 {
    return if column >= 0 { :value(row, column) } else { :option_name(row) }
  }

  if column < 0 { return :title }
  :setting(column, if field is :setting(_, setting) { setting } else { :limit })
}
