const span = Span { travel: 1800, at_stop: 4, window: 60 }

test "the position is the reference plus both signed totals" {
  var ledger = Ledger.known(100, 4)
  ledger.record(Tally { observed: 30, inferred: 5, doubt: 1 })
  ledger.record(Tally { observed: -10, inferred: -7, doubt: 2 })
  expect ledger.position() == 118 and ledger.uncertainty == 7
}

fn verdict_at(position: Int, uncertainty: Size, heading: End) -> Verdict {
  Ledger.known(position, uncertainty).judge_stall(heading, 900, span)
}

test verdict_at {
  10, 10, :closed    => :end_stop
  -10, 10, :closed   => :end_stop
  11, 10, :closed    => :obstruction
  -11, 10, :closed   => :end_stop
  -60, 4, :closed    => :end_stop
  -61, 5000, :closed => :obstruction
  1860, 4, :open     => :end_stop
  0, 10, :open       => :obstruction
  1790, 10, :open    => :end_stop
  60, 5000, :closed  => :end_stop
  61, 5000, :closed  => :obstruction
}

// A louver that's this far short of the closed stop, with a drift and an uncertainty of 30.
fn verdict_after_taps(taps: Size, gap: Int) -> Verdict {
  Ledger.known(gap, 30, inching: Inching { taps, doubt: 24 }).judge_stall(:closed, 900, span)
}

test verdict_after_taps {
  8, 10 => :end_stop
  8, 11 => :unclear
  8, 30 => :unclear
  8, 31 => :obstruction
  9, 0  => :unclear
  9, 30 => :unclear
  9, 31 => :obstruction
}

// Judges a stall, and enters it in the books as a louver does.
fn Ledger.stall(edit self, heading: End, start: Int = 900) -> Verdict {
  verdict = @judge_stall(heading, start, span)
  match verdict {
    :end_stop => @reach_stop(heading, span)
    :maybe_open_stop => self = Ledger.provisional(span)
    :obstruction => @meet_obstruction(heading, start, span)
    :unclear => self = Ledger.unknown()
  }

  verdict
}

test "a first position takes two stalls that are a full travel apart" {
  var ledger = Ledger.unknown()
  expect ledger.stall(:closed) == :obstruction
  expect ledger.stall(:open) == :maybe_open_stop
  ledger.record(Tally { observed: -900 })
  expect ledger.stall(:closed) == :obstruction
  expect ledger.standing == :provisional
  ledger.record(Tally { observed: -905 })
  expect ledger.stall(:closed) == :obstruction
  ledger.record(Tally { observed: 7 })
  expect ledger.stall(:closed) == :end_stop
  expect ledger == Ledger.known(0, 4)
}

// Stalls a very uncertain louver at each position in turn, on its way to the closed stop. It goes
// back to the middle before each, unless it `stays`. Returns the last verdict and the position.
fn after_stalls(positions: [Int], stays: Bool) -> (Verdict, Int) {
  var ledger = Ledger.known(900, 4), verdict = Verdict.obstruction
  for position in positions {
    start = if stays { ledger.position() } else { 900 }
    ledger.record(Tally { inferred: position - ledger.position() })
    verdict = ledger.stall(:closed, start)
    ledger.record(Tally { doubt: 100 })
  }

  (verdict, ledger.position())
}

test after_stalls {
  [50, 42], true       => (:obstruction, 50)
  [50, 41], true       => (:obstruction, 41)
  [50, 90], true       => (:obstruction, 50)
  [50, 58], false      => (:obstruction, 50)
  [50, 59], false      => (:obstruction, 59)
  [50, 25], false      => (:obstruction, 25)
  [50, 24], false      => (:end_stop, 0)
  [50, 600, 50], false => (:obstruction, 50)
  [50, 0, 50], false   => (:end_stop, 0)
  [10, 2], true        => (:obstruction, 10)
  [10, 1], true        => (:end_stop, 0)
  [6, 0], true         => (:end_stop, 0)
}
