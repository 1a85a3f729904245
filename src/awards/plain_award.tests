// The rule for a final award, worked out plainly from what an idea is known to have saved. It calls
// nothing in the library. Its scale pays a fifth, like that of the sample plant, and may have a
// minimum.

// One record, on the days of the award year that the idea was in use. It's ruined if it has no good
// piece, and has scrap at one of the idea's steps.
pub data Span { days: F64, pieces: F64, saving: F64, on_setups: F64 = 0.0, is_ruined: Bool = false }

pub fn final_award(
  spans: [Span],
  forecast: F64,
  advance: F64,
  year_days: F64,
  minimum: F64 = 0.0,
) -> F64 {
  saving = total(spans.map(span => span.saving))
  final_award_for(
    saving,
    total(spans.map(span => span.on_setups)),
    spans,
    forecast,
    advance,
    year_days,
    minimum,
  )
}

// Where ideas share a step, the year's saving needn't be the sum of its records', each by itself.
pub fn final_award_for(
  saving: F64,
  on_setups: F64,
  spans: [Span],
  forecast: F64,
  advance: F64,
  year_days: F64,
  minimum: F64,
) -> F64 {
  pieces = total(spans.map(span => span.pieces))
  earned = on_the_scale(saving, minimum)
  if pieces >= forecast { return earned }

  days = total(spans.map(span => span.days))
  if pieces == 0.0 {
    return if spans.any(span => span.is_ruined) { 0.0 } else { advance * days / year_days }
  }

  // The rule is applied twice. The second time, the missing pieces save nothing on setups.
  shortfalls = spans.map(span => max(forecast * span.days / days - span.pieces, 0.0))
  var award = earned
  for left_out in [0.0, 1.0] {
    average = (saving - left_out * on_setups) / pieces
    var with_missing = saving
    for at, span in spans {
      missing = (forecast - pieces) * shortfalls[at] / total(shortfalls)
      counted = span.saving - left_out * span.on_setups
      with_missing += missing * if span.pieces == 0.0 { average } else { counted / span.pieces }
    }

    at_average = saving + (forecast - pieces) * average
    award = max(award, min(advance, on_the_scale(max(with_missing, at_average), minimum)))
  }

  award
}

// A saving is taken to the nearest cent when it's compared with the minimum.
fn on_the_scale(saving: F64, minimum: F64) -> F64 {
  if saving + 0.005 < minimum { 0.0 } else { max(saving, 0.0) / 5.0 }
}

pub fn total(amounts: [F64]) -> F64 {
  var sum = 0.0
  for amount in amounts { sum += amount }
  sum
}
