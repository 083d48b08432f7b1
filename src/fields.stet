// The parts of a decision that can be typed into, and what typing into each one does.
import printf
import unicode
import ./decision { Amount, Concern, Decision, Useful }
import ./notation { Refusal, number, value_text }

// The rows at the top of a concern's column.
pub table Setting | label: Str | hint: Str {
  heading         | "Name"     | "What this column is about."
  unit            | "Unit"     | "What it's measured in, such as EUR, min or m²."
  weight          | "Weight"   | "How much it matters beside the other concerns."
  worst           | "Worst"    | "This value earns nothing, nor does any worse. For a cost, it's high."
  best            | "Best"     | "This value earns the whole weight, and any better earns no more."
  limit           | "Limit"    | "Such as <= 4,800 or >= 50. An option that fails it can't win."
}

pub type Field =
  | title
  | setting(column: Size, setting: Setting)
  | option_name(row: Size)
  | value(row: Size, column: Size)

pub fn Field.row(self) -> Size? {
  match self {
    :option_name(row) | :value(row, _) => row
    :title | :setting(_, _) => none
  }
}

pub fn Field.column(self) -> Size? {
  match self {
    :setting(column, _) | :value(_, column) => column
    :title | :option_name(_) => none
  }
}

// What the field holds, as it would be typed.
pub fn text(decision: Decision, field: Field) -> Text {
  match field {
    :title => decision.title
    :setting(column, setting) => setting_text(decision.concerns[column], setting)
    :option_name(row) => decision.options[row].name
    :value(row, column) =>
      decision.options[row].values[column].map(value => value_text(value)) else ""
  }
}

// The same, to be edited. A number has no commas, which a change to its digits would misplace.
pub fn draft(decision: Decision, field: Field) -> Text {
  match field {
    :title | :option_name(_) | :setting(_, :heading | :unit) => text(decision, field)
    :setting(_, _) | :value(_, _) => text(decision, field).replace(",", "")
  }
}

pub fn setting_text(concern: Concern, setting: Setting) -> Text {
  match setting {
    :heading => concern.name
    :unit => concern.unit
    :weight => number(concern.weight)
    :worst => number(concern.useful.worst)
    :best => number(concern.useful.best)
    :limit => notation.limit_text(concern.limit)
  }
}

// Whether two concerns agree in all but one setting. Worst and Best go together, as they may swap.
pub spec fn differ_only_in_setting(a: Concern, b: Concern, setting: Setting) -> Bool {
  (setting is :heading or a.name == b.name)
    and (setting is :unit or a.unit == b.unit)
    and (setting is :weight or a.weight == b.weight)
    and (setting is :limit or a.limit == b.limit)
    and match setting {
      :worst => a.useful.best == b.useful.best or are_swapped(a.useful, b.useful)
      :best => a.useful.worst == b.useful.worst or are_swapped(a.useful, b.useful)
      else => a.useful == b.useful
    }
}

pub spec fn are_swapped(a: Useful, b: Useful) -> Bool { a.worst == b.best and a.best == b.worst }

pub spec fn differ_only_in(a: Decision, b: Decision, field: Field) -> Bool {
  (field is :title or a.title == b.title)
    and a.concerns.size == b.concerns.size
    and a.options.size == b.options.size
    and (every column, concern in a.concerns {
      if field is :setting(at, setting) and at == column {
        differ_only_in_setting(concern, b.concerns[column], setting)
      } else {
        concern == b.concerns[column]
      }
    })
    and every row, option in a.options {
      (field == :option_name(row) or option.name == b.options[row].name)
        and every column, value in option.values {
          field == :value(row, column) or value == b.options[row].values[column]
        }
    }
}

pub spec fn are_twins(a: Str, b: Str) -> Bool { unicode.trim(a) == unicode.trim(b) }

// Whether any two options that are twins `now` already were, and likewise any two concerns.
pub spec fn has_no_new_twins(now: Decision, was: Decision) -> Bool {
  (every a, first in now.options {
    every b, second in now.options {
      if a < b and are_twins(first.name, second.name) {
        b < was.options.size and are_twins(was.options[a].name, was.options[b].name)
      }
    }
  })
    and every a, first in now.concerns {
      every b, second in now.concerns {
        if a < b and are_twins(first.name, second.name) {
          b < was.concerns.size and are_twins(was.concerns[a].name, was.concerns[b].name)
        }
      }
    }
}

// An entry changes only its own field, and one that's refused changes nothing.
pub fn enter(edit decision: Decision, field: Field, typed: Str) {
  claim if fails { decision == old decision }
  claim differ_only_in(decision, old decision, field)
  claim has_no_new_twins(decision, old decision)

  // A number goes in as it was read.
  claim if succeeds and field is :value(row, column) {
    cell = decision.options[row].values[column]
    if typed.is_blank() { cell is none } else { cell == notation.read_value(typed) }
  }

  claim if succeeds and field is :setting(column, setting) {
    concern = decision.concerns[column]
    match setting {
      :weight => concern.weight == notation.read_weight(typed)
      :worst => concern.useful.worst == notation.read_amount(typed)
      :best => concern.useful.best == notation.read_amount(typed)
      :limit => concern.limit == notation.read_limit(typed, concern.useful)
      :heading | :unit => true
    }
  }

  match field {
    :title => decision.set_title(read_name(typed))
    :setting(column, setting) => {
      decision.set_concern(column, with_setting(decision, column, setting, typed))
    }
    :option_name(row) => decision.rename_option(row, read_option_name(decision, row, typed))
    :value(row, column) => {
      decision.set_value(
        row,
        column,
        if typed.is_blank() { none } else { notation.read_value(typed) },
      )
    }
  }
}

fn with_setting(decision: Decision, column: Size, setting: Setting, typed: Str) -> Concern {
  concern = decision.concerns[column]
  match setting {
    :heading => Concern { ..concern, name: read_concern_name(decision, column, typed) }
    :unit => Concern { ..concern, unit: tidy(typed) }
    :weight => Concern { ..concern, weight: notation.read_weight(typed) }
    :worst => Concern { ..concern, useful: with_worst(concern.useful, notation.read_amount(typed)) }
    :best => Concern { ..concern, useful: with_best(concern.useful, notation.read_amount(typed)) }
    :limit => Concern { ..concern, limit: notation.read_limit(typed, concern.useful) }
  }
}

// The two ends can't be equal, so giving one the other's value swaps them. That's how 0 to 10
// becomes 10 to 0.
fn with_worst(useful: Useful, worst: Amount) -> Useful {
  Useful { worst, best: if worst == useful.best { useful.worst } else { useful.best } }
}

fn with_best(useful: Useful, best: Amount) -> Useful {
  Useful { worst: if best == useful.worst { useful.best } else { useful.worst }, best }
}

// What to say if an entry has swapped them, since only one of the two was typed in.
pub fn swap_notice(was: Useful, now: Useful) -> Text? {
  claim (result is not none) == are_swapped(now, was)

  if now.worst != was.best or now.best != was.worst { return none }
  "Worst and Best can't be equal, so they swapped: Worst is {number(now.worst)}, Best is {number(now.best)}."
}

pub fn read_name(typed: Str) -> Text {
  name = tidy(typed)
  if name.is_empty() { fail Refusal.blank_name }
  name
}

// `row` is none for a new option.
pub fn read_option_name(decision: Decision, row: Size?, typed: Str) -> Text {
  read_free_name(option_names(decision), row, typed) else fail Refusal.twin_option(tidy(typed))
}

// `column` is none for a new concern.
pub fn read_concern_name(decision: Decision, column: Size?, typed: Str) -> Text {
  read_free_name(concern_names(decision), column, typed) else fail Refusal.twin_concern(tidy(typed))
}

// Returns none if the name is one of `names`, and isn't the one at `own`, which it's to replace.
fn read_free_name(names: [Text], own: Size?, typed: Str) -> Text? {
  require if own is some(at) { at < names.size }
  claim if succeeds and result is some(name) {
    (own is some(at) and are_twins(names[at], name))
      or every other in names { not are_twins(other, name) }
  }

  name = read_name(typed)
  if not names.any(other => is_same_name(other, name)) { return name }
  own_name = names[try own]
  if is_same_name(own_name, name) { return name }

  // A name from a file may have control characters, and tidying those would make it another's.
  if is_same_name(own_name, typed) { own_name } else { none }
}

fn is_same_name(a: Str, b: Str) -> Bool { unicode.trim(a) == unicode.trim(b) }

fn option_names(decision: Decision) -> List<Text> { decision.options.map(option => option.name) }

fn concern_names(decision: Decision) -> List<Text> {
  decision.concerns.map(concern => concern.name)
}

// Twins can't be typed, but a file may have them.
pub fn twins_notice(decision: Decision) -> Text? {
  if first_repeat(option_names(decision)) is some(name) {
    return "More than one option is called {name}."
  }

  first_repeat(concern_names(decision)).map(name => "More than one concern is called {name}.")
}

fn first_repeat(names: [Text]) -> Text? {
  var seen = Set<Text>()
  for name in names {
    trimmed = unicode.trim(name)
    if seen.has(trimmed) { return trimmed }
    seen.add(trimmed)
  }

  none
}

// A paste from a spreadsheet may bring tabs with it.
fn tidy(typed: Str) -> Text {
  printf.replace_control_chars(unicode.trim(typed).replace("\t", " "))
}
