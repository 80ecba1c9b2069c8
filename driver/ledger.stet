// Keeps the books on one louver's position, in ripples from the closed stop. The signal processing
// only proposes counts and stalls. This module decides what they do to the position.

pub table End | sign: Int {
  closed      | -1
  open        | 1
}

// All in ripples. `at_stop` is the uncertainty that's left just after an end stop, and `window` is
// the furthest that a stall can be from an end and still be taken for it.
pub data Span { travel: Size, at_stop: Size, window: Size }

pub fn Span.position_of(self, end: End) -> Int {
  if end is :open { @travel } else { 0 }
}

pub fn Span.nearer_end(self, position: Int) -> End {
  if position <= @travel / 2 { :closed } else { :open }
}

// What one block of samples adds. Ripples are positive toward the open end.
pub data Tally { observed: Int = 0, inferred: Int = 0, doubt: Size = 0, drift: Size = 0 }

// A provisional count runs from a stall that may have been the open stop, and is never reported.
pub type Standing = unknown | provisional | known

pub type Verdict = end_stop | maybe_open_stop | obstruction

pub type Ledger {
  pub readonly standing: Standing = :unknown,
  pub readonly reference: Int = 0,
  pub readonly observed: Int = 0,
  pub readonly inferred: Int = 0,
  pub readonly uncertainty: Size = 0,
  // How far out a sound louver can be, if its motor only changes with the weather.
  pub readonly drift: Size = 0,
}

pub fn Ledger.unknown() -> Ledger { Ledger {} }

pub fn Ledger.known(reference: Int, uncertainty: Size) -> Ledger {
  Ledger { standing: :known, reference, uncertainty, drift: uncertainty }
}

pub fn Ledger.position(self) -> Int { @reference + @observed + @inferred }

pub fn Ledger.record(edit self, tally: Tally) {
  claim @books() == (old self).books().plus(tally.counts())
  claim @books().position() == (old self).books().position() + tally.observed + tally.inferred

  @observed += tally.observed
  @inferred += tally.inferred
  @uncertainty += tally.doubt
  @drift += tally.drift
}

// Decides what stopped a louver that stalled on its way to `heading`.
pub fn Ledger.judge_stall(edit self, heading: End, span: Span) -> Verdict {
  spec was = old self
  spec end = if heading is :open { span.travel } else { 0 }
  spec miss = (was.reference + was.observed + was.inferred - end).abs()
  spec is_near = miss <= was.uncertainty and miss <= span.window

  claim if was.standing is :known {
    result == if is_near { :end_stop } else { :obstruction }
  }

  claim if result is :obstruction { self == was }
  claim if result is :end_stop {
    @standing is :known
      and @reference == end
      and @observed == 0
      and @inferred == 0
      and @uncertainty == span.at_stop
  }

  // Only the second of two stalls, a full travel apart, gives a louver its first position.
  claim if was.standing is not :known {
    (@standing is :known) == (was.standing is :provisional and heading is :closed and is_near)
  }

  // However uncertain it has become, no stall makes a known position jump far, or lose it.
  claim if was.standing is :known {
    @standing is :known and (@position() - was.position()).abs() <= span.window
  }

  reference = span.position_of(heading)
  if @standing is not :known and heading is :open {
    self = Ledger { standing: :provisional, reference, uncertainty: span.at_stop }
    return :maybe_open_stop
  }

  distance = (@position() - reference).abs()
  if @standing is :unknown or distance > min(@uncertainty, span.window) { return :obstruction }
  self = Ledger.known(reference, span.at_stop)
  :end_stop
}

// A Tally and a Ledger as claims see them, with numbers that can't overflow.
pub spec data Counts { observed: Int = 0, inferred: Int = 0, doubt: Int = 0, drift: Int = 0 }

pub spec data Books {
  standing: Standing,
  reference: Int,
  observed: Int,
  inferred: Int,
  uncertainty: Int,
  drift: Int,
}

pub spec fn Tally.counts(self) -> Counts {
  Counts { observed: @observed, inferred: @inferred, doubt: @doubt, drift: @drift }
}

pub spec fn Counts.minus(self, other: Counts) -> Counts {
  Counts {
    observed: @observed - other.observed,
    inferred: @inferred - other.inferred,
    doubt: @doubt - other.doubt,
    drift: @drift - other.drift,
  }
}

pub spec fn Ledger.books(self) -> Books {
  Books {
    standing: @standing,
    reference: @reference,
    observed: @observed,
    inferred: @inferred,
    uncertainty: @uncertainty,
    drift: @drift,
  }
}

pub spec fn Books.plus(self, counts: Counts) -> Books {
  Books {
    ..self,
    observed: @observed + counts.observed,
    inferred: @inferred + counts.inferred,
    uncertainty: @uncertainty + counts.doubt,
    drift: @drift + counts.drift,
  }
}

pub spec fn Books.position(self) -> Int { @reference + @observed + @inferred }
