// The parts of a decision that can be typed into, and what typing into each one does.
import printf
import unicode
import ./decision { Amount, Concern, Decision, Useful }
import ./notation { Refusal, number }

// The rows at the top of a concern's column.
pub table Setting | label: Str | hint: Str {
  heading         | "Name"     | "What this column is about."
  unit            | "Unit"     | "What it's measured in, such as EUR, min or m²."
  weight          | "Weight"   | "How much it matters beside the other concerns."
  worst           | "Worst"    | "This value earns nothing, nor does any worse. For a cost, it's high."
  best            | "Best"     | "This value earns the whole weight, and any better earns no more."
  limit           | "Limit"    | "Such as <= 4,800 or >= 50. An option that fails it can't win."
}

pub type Field =
  | title
  | setting(column: Size, setting: Setting)
  | option_name(row: Size)
  | value(row: Size, column: Size)

pub fn Field.row(self) -> Size? {
  match self {
    :option_name(row) | :value(row, _) => row
    :title | :setting(_, _) => none
  }
}

pub fn Field.column(self) -> Size? {
  match self {
    :setting(column, _) | :value(_, column) => column
    :title | :option_name(_) => none
  }
}

// What the field holds, as it would be typed.
pub fn text(decision: Decision, field: Field) -> Text {
  match field {
    :title => decision.title
    :setting(column, setting) => setting_text(decision.concerns[column], setting)
    :option_name(row) => decision.options[row].name
    :value(row, column) => decision.options[row].values[column].map(value => number(value)) else ""
  }
}

// The same, to be edited. A number has no commas, which a change to its digits would misplace.
pub fn draft(decision: Decision, field: Field) -> Text {
  match field {
    :title | :option_name(_) | :setting(_, :heading | :unit) => text(decision, field)
    :setting(_, _) | :value(_, _) => text(decision, field).replace(",", "")
  }
}

pub fn setting_text(concern: Concern, setting: Setting) -> Text {
  match setting {
    :heading => concern.name
    :unit => concern.unit
    :weight => number(concern.weight)
    :worst => number(concern.useful.worst)
    :best => number(concern.useful.best)
    :limit => notation.limit_text(concern.limit)
  }
}

// An entry that's refused changes nothing.
pub fn enter(edit decision: Decision, field: Field, typed: Str) {
  claim if fails { decision == old decision }

  match field {
    :title => decision.set_title(read_name(typed))
    :setting(column, setting) => {
      decision.set_concern(column, with_setting(decision.concerns[column], setting, typed))
    }
    :option_name(row) => decision.rename_option(row, read_name(typed))
    :value(row, column) => {
      decision.set_value(
        row,
        column,
        if typed.is_blank() { none } else { notation.read_amount(typed) },
      )
    }
  }
}

fn with_setting(take concern: Concern, setting: Setting, typed: Str) -> Concern {
  match setting {
    :heading => Concern { ..concern, name: read_name(typed) }
    :unit => Concern { ..concern, unit: tidy(typed) }
    :weight => Concern { ..concern, weight: notation.read_weight(typed) }
    :worst => Concern { ..concern, useful: with_worst(concern.useful, notation.read_amount(typed)) }
    :best => Concern { ..concern, useful: with_best(concern.useful, notation.read_amount(typed)) }
    :limit => Concern { ..concern, limit: notation.read_limit(typed, concern.useful) }
  }
}

// The two ends can't be equal, so giving one the other's value swaps them. That's how 0 to 10
// becomes 10 to 0.
fn with_worst(useful: Useful, worst: Amount) -> Useful {
  Useful { worst, best: if worst == useful.best { useful.worst } else { useful.best } }
}

fn with_best(useful: Useful, best: Amount) -> Useful {
  Useful { worst: if best == useful.worst { useful.best } else { useful.worst }, best }
}

pub fn read_name(typed: Str) -> Text {
  name = tidy(typed)
  if name.is_empty() { fail Refusal.blank_name }
  name
}

// A paste from a spreadsheet may bring tabs with it.
fn tidy(typed: Str) -> Text {
  printf.replace_control_chars(unicode.trim(typed).replace("\t", " "))
}
