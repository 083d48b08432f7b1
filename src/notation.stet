// Numbers and limits as people read and type them. Whatever is written here can be typed back in.
import ./decision { Amount, Hundredths, Limit, Useful, Value, Weight }

pub type Refusal =
  | bad_amount
  | bad_estimate
  | backward_estimate
  | bad_weight
  | bad_limit
  | backward_limit
  | blank_name
  | twin_option(name: Text)
  | twin_concern(name: Text)

pub fn Refusal.message(self) -> Text {
  match self {
    :bad_amount => "Type a number like 4,200 or -1.5, with up to 12 digits and 6 decimal places."
    :bad_estimate => "Type a number like 4,200 or -1.5 at each end of an estimate, as in 35 to 50."
    :backward_estimate => "Put the smaller number first."
    :bad_weight => "A weight is a number from 0 up, with up to 2 decimal places."
    :bad_limit => "Type a limit like <= 4,800 or >= 50, or 50 to 120."
    :backward_limit => "No value could meet that limit. Put the smaller number first."
    :blank_name => "A name can't be blank."
    :twin_option(name) => "There's already an option called {name}."
    :twin_concern(name) => "There's already a concern called {name}."
  }
}

pub fn number<D: Decimal>(value: D) -> Text { value.text().without_trailing_zeros().with_commas() }

pub fn value_text(value: Value) -> Text {
  if value.is_plain() { number(value.least) } else { "{number(value.least)}–{number(value.most)}" }
}

// A value with its unit, if it has one.
pub fn quantity(value: Value, unit: Str) -> Text {
  if unit.is_empty() { value_text(value) } else { "{value_text(value)} {unit}" }
}

// As in "+160". Two amounts can be further apart than an Amount can hold.
pub fn difference(from: Amount, to: Amount) -> Text {
  units = (i128(to.units) - from.units).abs()
  whole = Int(units / Amount(1).units)
  fraction = Amount.units(Int(units % Amount(1).units))
  "{if to < from { "-" } else { "+" }}{whole.with_commas()}{number(fraction).trim_prefix("0")}"
}

// Commas have to be between thousands, so that 4,5 meant as 4.5 isn't taken for 45.
fn read_number<D: Decimal>(typed: Str) -> D? {
  text = typed.trim()
  digits = text.replace(",", "")
  starts_with_zero = text.trim_chars(signs).starts_with("0")
  if text.has(',') and (digits.with_commas() != text or starts_with_zero) { return none }
  D.read(digits)
}

const signs = ascii_set("+-")

pub fn read_amount(typed: Str) -> Amount { read_number<Amount>(typed) else fail Refusal.bad_amount }

// A number, or an estimate such as 35 to 50 or 35–50. A hyphen is only ever a minus sign.
pub fn read_value(typed: Str) -> Value {
  text = typed.replace("–", "to")
  (first, some(second)) = text.cut_text("to") else return Value.plain(read_amount(typed))
  least = read_number<Amount>(first) else fail Refusal.bad_estimate
  most = read_number<Amount>(second) else fail Refusal.bad_estimate
  if least > most { fail Refusal.backward_estimate }
  Value { least, most }
}

pub fn read_weight(typed: Str) -> Weight {
  weight = read_number<Hundredths>(typed) else fail Refusal.bad_weight
  if weight < 0 { fail Refusal.bad_weight }
  weight
}

pub fn limit_text(limit: Limit) -> Text {
  match (limit.at_least, limit.at_most) {
    (none, none) => ""
    (some(least), none) => "≥ {number(least)}"
    (none, some(most)) => "≤ {number(most)}"
    (some(least), some(most)) => "{number(least)} to {number(most)}"
  }
}

// A number by itself limits the bad side: it's a ceiling if less is better, and otherwise a floor.
pub fn read_limit(typed: Str, useful: Useful) -> Limit {
  text = typed.replace("≤", "<=").replace("≥", ">=")
  if text.is_blank() { return Limit {} }
  if text.trim().strip_prefix("<=") is some(most) { return Limit { at_most: read_bound(most) } }
  if text.trim().strip_prefix(">=") is some(least) { return Limit { at_least: read_bound(least) } }

  (before, after) = text.cut_text("to")
  first = read_bound(before)
  if after is some(rest) {
    second = read_bound(rest)
    if first > second { fail Refusal.backward_limit }
    return Limit { at_least: first, at_most: second }
  }

  if useful.best < useful.worst { Limit { at_most: first } } else { Limit { at_least: first } }
}

fn read_bound(typed: Str) -> Amount { read_number<Amount>(typed) else fail Refusal.bad_limit }
