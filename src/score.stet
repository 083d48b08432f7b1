// Scores. They're fractions with one large denominator, so that nothing is rounded until it's
// shown, and a tie is really a tie.
import big { Integer }
import ./decision { Concern, End, Useful, Value }
import ./rules

// The least and the most points that an option could have. Plain values make them equal.
pub data Score { low: Integer, high: Integer }

// A number of points out of 100, rounded for people to read.
pub type Percent = Decimal(1)

// What every option is measured against. It's made from the concerns alone.
pub type Scale {
  pub readonly concerns: List<Concern>,
  other_spans: List<Integer>,
  pub readonly full_marks: Integer,
}
  claim @other_spans.size == @concerns.size
  claim every column, product in @other_spans {
    product.value() == rules.other_spans(@concerns, column)
  }
  claim @full_marks.value() == rules.full_marks(@concerns)

pub fn span(useful: Useful) -> i128 {
  claim result == rules.span(useful)

  difference = i128(useful.best.units) - useful.worst.units
  if difference < 0 { -difference } else { difference }
}

pub fn progress(useful: Useful, cell: Value?, end: End) -> i128 {
  claim result == rules.progress(useful, cell, end)

  (worse, better) = match cell {
    none => (useful.worst, useful.best)
    some(known) if useful.worst < useful.best => (known.least, known.most)
    some(known) => (known.most, known.least)
  }

  value = if end is :low { worse } else { better }
  if useful.worst < useful.best {
    i128(min(max(value, useful.worst), useful.best).units) - useful.worst.units
  } else {
    i128(useful.worst.units) - min(max(value, useful.best), useful.worst).units
  }
}

pub fn Scale.new(concerns: [Concern]) -> Scale {
  claim result.concerns == concerns

  var common = Integer.from_int(1), total_weight = Integer.from_int(0)
  for column, concern in concerns {
    invariant common.value() == rules.common_span(concerns[..column])
    invariant total_weight.value() == concerns[..column].sum(done => done.weight.units)

    common = common.mul(Integer.from_i128(span(concern.useful)))
    total_weight = total_weight.add_int(concern.weight.units)
  }

  var other_spans = List<Integer>()
  for column, concern in concerns {
    invariant other_spans.size == column
    invariant every done, product in other_spans {
      product.value() == rules.other_spans(concerns, done)
    }

    division = common.div_rem_floor(Integer.from_i128(span(concern.useful)))
      else panic("a useful range is never empty")
    other_spans.push(division.quotient)
  }

  Scale { concerns, other_spans, full_marks: total_weight.mul(common) }
}

// The points that a cell earns for each hundredth of its concern's weight.
pub fn Scale.rate(self, values: [Value?], column: Size, end: End) -> Integer {
  require column < values.size and values.size == @concerns.size
  claim result.value() == rules.rate(@concerns, values, column, end)

  @other_spans[column].mul(
    Integer.from_i128(progress(@concerns[column].useful, values[column], end))
  )
}

// A distance as a share of its concern's useful range, over the denominator that suits them all.
pub fn Scale.share(self, column: Size, distance: i128) -> Integer {
  require column < @concerns.size
  claim result.value() == distance * rules.other_spans(@concerns, column)

  @other_spans[column].mul(Integer.from_i128(distance))
}

// The points that a cell earns for each unit of its progress.
pub fn Scale.rate_of_progress(self, column: Size) -> Integer {
  require column < @concerns.size
  claim result.value() == @concerns[column].weight.units * rules.other_spans(@concerns, column)

  @other_spans[column].mul_int(@concerns[column].weight.units)
}

fn Scale.points(self, values: [Value?], end: End) -> Integer {
  require values.size == @concerns.size
  claim result.value() == rules.points(@concerns, values, end)

  var total = Integer.from_int(0)
  for column, concern in @concerns {
    invariant total.value()
      == range_list(0, column).sum(done => rules.term(@concerns, values, done, end))

    total = total.add(@rate(values, column, end).mul_int(concern.weight.units))
  }

  total
}

pub fn Scale.score(self, values: [Value?]) -> Score {
  require values.size == @concerns.size
  claim result.low.value() == rules.points(@concerns, values, :low)
  claim result.high.value() == rules.points(@concerns, values, :high)

  Score { low: @points(values, :low), high: @points(values, :high) }
}

// Returns none if no concern has any weight, since there's then nothing to score out of.
pub fn Scale.percent(self, points: Integer) -> Percent? {
  claim (result is none) == (rules.full_marks(@concerns) == 0)
  claim if result is some(rounded) and points.value() >= 0 {
    rounded.units == rules.tenths(points.value(), rules.full_marks(@concerns))
  }

  tenths = try points.mul_int(1000).div_rounded(@full_marks, :half_up)
  Percent.units(tenths.to_int() else panic("points never pass full marks"))
}
