// Learns how long a shipper's freight and paperwork take, from how long they took before.
import time

// `count` pallets came this long after they were due.
pub data Part { count: Size, delay: time.Seconds }

// What became of one announcement. What isn't in `parts` never came.
pub data Outcome { expected: Size, parts: List<Part> = [] } where expected > 0

// Coming early counts as coming on time.
pub fn Outcome.add(edit self, count: Size, delay: Duration) {
  @parts.push(Part { count, delay: max(delay, 0s) })
}

// For something that happens all at once, as clearing does.
pub fn Outcome.after(delay: Duration) -> Outcome {
  var outcome = Outcome { expected: 1 }
  outcome.add(1, delay)
  outcome
}

pub fn Outcome.no_show() -> Outcome { Outcome { expected: 1 } }

// The same outcome, had it been promised for this much later.
pub fn Outcome.shortened(self, length: Duration) -> Outcome {
  var outcome = Outcome { expected: @expected }
  for part in @parts { outcome.add(part.count, part.delay - length) }
  outcome
}

fn Outcome.share(self, is_counted: fn(Duration) -> Bool) -> F64 {
  F64(@parts.sum(part => if is_counted(part.delay) { part.count } else { 0 })) / F64(@expected)
}

// A shipper's latest outcomes, oldest first. Paperwork is timed from the freight's arrival.
pub data Record { arrivals: List<Outcome> = [], paperwork: List<Outcome> = [] }

// Older outcomes are forgotten, so that a shipper who changes is soon judged on the change.
const outcomes_kept = 30

pub fn remember(edit outcomes: List<Outcome>, outcome: Outcome) {
  outcomes.push(outcome)
  if outcomes.size > outcomes_kept { _ = outcomes.remove(0) }
}

// What's assumed of a stranger: 40% on time, 60% within an hour, 80% within four, and the rest
// never.
const stranger = Outcome {
  expected: 5,
  parts: [Part { count: 2, delay: 0s }, Part { count: 1, delay: 1h }, Part { count: 1, delay: 4h }],
}

// That assumption counts for as much as this many real outcomes.
const stranger_weight = 2.0

// Returns the chance that something is at most `allowed` late, given that it's `overdue` late
// already. Either is negative if it's before the time that was promised.
pub fn chance(outcomes: [Outcome], overdue: Duration, allowed: Duration) -> F64 {
  in_time = weight_of(outcomes, delay => overdue <= delay <= allowed)
  ruled_out = weight_of(outcomes, delay => delay < overdue)
  in_time / (F64(outcomes.size) + stranger_weight - ruled_out)
}

fn weight_of(outcomes: [Outcome], is_counted: fn(Duration) -> Bool) -> F64 {
  outcomes.sum(outcome => outcome.share(is_counted)) + stranger_weight * stranger.share(is_counted)
}
