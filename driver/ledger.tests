const span = Span { travel: 1800, at_stop: 4, window: 60 }

test "the position is the reference plus both signed totals" {
  var ledger = Ledger.known(100, 4)
  ledger.record(Tally { observed: 30, inferred: 5, doubt: 1 })
  ledger.record(Tally { observed: -10, inferred: -7, doubt: 2 })
  expect ledger.position() == 118 and ledger.uncertainty == 7
}

fn verdict_at(position: Int, uncertainty: Size, heading: End) -> Verdict {
  var ledger = Ledger.known(position, uncertainty)
  ledger.judge_stall(heading, span)
}

test verdict_at {
  10, 10, :closed   => :end_stop
  -10, 10, :closed  => :end_stop
  11, 10, :closed   => :obstruction
  -11, 10, :closed  => :obstruction
  0, 10, :open      => :obstruction
  1790, 10, :open   => :end_stop
  60, 5000, :closed => :end_stop
  61, 5000, :closed => :obstruction
}

test "a first position takes two stalls that are a full travel apart" {
  var ledger = Ledger.unknown()
  expect ledger.judge_stall(:closed, span) == :obstruction
  expect ledger.judge_stall(:open, span) == :maybe_open_stop
  ledger.record(Tally { observed: -900 })
  expect ledger.judge_stall(:closed, span) == :obstruction
  expect ledger.standing == :provisional
  ledger.record(Tally { observed: -898 })
  expect ledger.judge_stall(:closed, span) == :end_stop
  expect ledger == Ledger.known(0, 4)
}
