// Keeps the books on one louver's position, in ripples from the closed stop. The signal processing
// only proposes counts and stalls. This module decides what they do to the position.

pub table End | sign: Int {
  closed      | -1
  open        | 1
}

// One louver's stops, in ripples. They're within `travel_error` of `travel` apart. `at_stop` is how
// far out a count can be just after an end stop, and `window` is the furthest that a stall can be
// from an end and still be taken for it.
pub data Span { travel: Size, travel_error: Size = 0, at_stop: Size, window: Size } where travel > 0

// What an end stop leaves. It covers the travel's error, though that only shows further on.
pub fn Span.least_uncertainty(self) -> Size { @at_stop + @travel_error }

pub fn Span.position_of(self, end: End) -> Int {
  if end is :open { @travel } else { 0 }
}

// How far `position` is short of `end`. It's negative past the end.
pub fn Span.gap_to(self, end: End, position: Int) -> Int {
  (@position_of(end) - position) * end.sign
}

pub fn Span.nearer_end(self, position: Int) -> End {
  if position <= @travel / 2 { :closed } else { :open }
}

// What one block of samples adds. Ripples are positive toward the open end.
pub data Tally { observed: Int = 0, inferred: Int = 0, doubt: Size = 0, drift: Size = 0 }

// A provisional count runs from a stall that may have been the open stop, and is never reported.
pub type Standing = unknown | provisional | known

// What stopped a louver that has stalled.
//   end_stop         It's at the stop that it was heading for.
//   maybe_open_stop  It has no position, so only a second stall, a full travel away, can tell.
//   obstruction      It's something else.
//   unclear          Taps may have put the count so far out that it could be either.
pub type Verdict = end_stop | maybe_open_stop | obstruction | unclear

// How far short of an end a louver was when it was last obstructed, and the least that has been.
pub data Obstruction { gap: Int, least_gap: Int }

// In ripples. A try that ends this near an obstruction can't be told from one that got no further.
pub const same_place = 8

// What's left of the tries that commands have cut short. A *tap* is one whose count may have crept,
// with no stall or visit to check it, and `taps` counts those since a move last finished. `doubt`
// is the uncertainty that all such tries have added since the last end stop, without their coasts.
pub data Inching { taps: Size = 0, doubt: Size = 0 }

// The most taps after which a stall can still be taken for a stop.
pub const most_taps = 8

fn Inching.has_too_many_taps(self) -> Bool { @taps > most_taps }

// Every number of taps that's too many is treated alike, so the count stops at the first of them.
// It then can't overflow, even if it was restored as the largest Size.
fn Inching.plus_tap(self) -> Inching {
  Inching { taps: min(@taps, most_taps) + 1, doubt: @doubt + 1 }
}

// In ripples. A count creeps against a real stop too, so this much of that doubt still counts.
const tap_leeway = 4

// How near an obstruction a try has to end to have met it again. Each tap can creep 2 ripples.
fn Inching.retry_margin(self) -> Size { same_place + 2 * min(@taps, most_taps) }

pub type Ledger {
  pub readonly standing: Standing = :unknown,
  pub readonly reference: Int = 0,
  pub readonly observed: Int = 0,
  pub readonly inferred: Int = 0,
  pub readonly uncertainty: Size = 0,
  // How far out a sound louver can be, if its motor only changes with the weather.
  pub readonly drift: Size = 0,
  // What it has met on its way to each end, since it last reached that end.
  pub readonly obstructions: [Obstruction?; 2] = [none, none],
  pub readonly inching: Inching = Inching {},
}
  claim @standing is :known or (@obstructions == [none, none] and @inching == Inching {})

pub fn Ledger.unknown(reference: Int = 0) -> Ledger { Ledger { reference } }

pub fn Ledger.known(
  reference: Int,
  uncertainty: Size,
  obstructions: [Obstruction?; 2] = [none, none],
  inching: Inching = Inching {},
) -> Ledger {
  Ledger { standing: :known, reference, uncertainty, drift: uncertainty, obstructions, inching }
}

// The books of a louver that has just reached an end stop.
pub fn Ledger.seated(end: End, span: Span) -> Ledger {
  Ledger { ..Ledger.known(span.position_of(end), span.least_uncertainty()), drift: span.at_stop }
}

// The books of a louver that has no position, and has just stalled on its way open.
pub fn Ledger.provisional(span: Span) -> Ledger {
  Ledger { standing: :provisional, reference: span.travel, uncertainty: span.least_uncertainty() }
}

pub fn Ledger.position(self) -> Int { @reference + @observed + @inferred }

// A count can be past a stop by as much as the window, or further if it's that uncertain.
pub fn Ledger.is_within_reach(self, position: Int, span: Span) -> Bool {
  leeway = max(span.window, @uncertainty + span.at_stop)
  -leeway <= position <= span.travel + leeway
}

// Says that each obstruction is short of the end that it blocks, and where the louver could be.
// The reach is the same past either end, so a gap is tested as a position is.
pub fn Ledger.has_possible_obstructions(self, span: Span) -> Bool {
  @obstructions.all(obstruction => {
    met = obstruction else return true
    0 < met.least_gap <= met.gap and @is_within_reach(met.gap, span)
  })
}

pub fn Ledger.remembers_obstruction(self) -> Bool { @obstructions != [none, none] }

pub fn Ledger.record(edit self, tally: Tally) {
  claim @books() == (old self).books().plus(tally.counts())
  claim @books().position() == (old self).books().position() + tally.observed + tally.inferred

  @observed += tally.observed
  @inferred += tally.inferred
  @uncertainty += tally.doubt
  @drift += tally.drift
}

// Takes the doubt that the try added. A tap costs a ripple more, since a stop's spring can fool the
// model, and a restart drops what hasn't come to a whole ripple.
pub fn Ledger.cut_short(edit self, doubt: Size, is_tap: Bool) {
  proved require @standing is :known

  @inching.doubt += doubt
  if is_tap {
    @record(Tally { doubt: 1, drift: 1 })
    @inching = @inching.plus_tap()
  }
}

pub fn Ledger.clear_taps(edit self) { @inching.taps = 0 }

// Says that taps may have put the count so far out that the louver is really at this end.
pub fn Ledger.could_taps_hide(self, end: End, span: Span) -> Bool {
  gap = span.gap_to(end, @position())
  if @inching.has_too_many_taps() { return gap <= @uncertainty }
  @inching != Inching {} and gap.abs() <= @drift
}

// Says that the louver has to get past the last thing that it met on its way to `heading`, in order
// to reach `target`.
pub fn Ledger.is_blocked(self, heading: End, target: Int, span: Span) -> Bool {
  @obstructions[Int(heading)] is some(met)
    and span.gap_to(heading, target) < met.gap <= span.gap_to(heading, @position()) + same_place
}

// Decides what stopped a louver that was driven from `start` toward `heading`, and stalled.
pub fn Ledger.judge_stall(self, heading: End, start: Int, span: Span) -> Verdict {
  spec end = if heading is :open { span.travel } else { 0 }
  spec miss = (@reference + @observed + @inferred - end).abs()
  spec is_near = miss <= @uncertainty and miss <= span.window

  claim (result is :unclear) == @books().is_stall_unclear(heading, start, span)
  claim (result is :maybe_open_stop) == (@standing is not :known and heading is :open)
  claim if @standing is :known { (result is :end_stop) == @books().is_at_stop(heading, span) }

  // Only the second of two stalls, a full travel apart, gives a louver its first position.
  claim if @standing is not :known {
    (result is :end_stop) == (@standing is :provisional and heading is :closed and is_near)
  }

  // However uncertain it has become, no stop makes a position jump far.
  claim if result is :end_stop { miss <= span.window }

  if @standing is not :known and heading is :open { return :maybe_open_stop }
  if @standing is :unknown { return :obstruction }

  if @inching.has_too_many_taps() {
    if @could_taps_hide(heading, span) { :unclear } else { :obstruction }
  } else if @could_be_stop(heading, span) {
    :end_stop
  } else if @could_taps_hide(heading, span) and not @is_same_obstruction(heading, start, span) {
    :unclear
  } else {
    :obstruction
  }
}

fn Ledger.could_be_stop(self, heading: End, span: Span) -> Bool {
  gap = span.gap_to(heading, @position())

  // Nothing can be in the way beyond a stop.
  if @standing is :known and gap <= 0 { return -gap <= span.window }

  // Cutting tries short mustn't bring an obstruction within the uncertainty of the end.
  uncertainty = @uncertainty - max(@inching.doubt - tap_leeway, 0)
  if gap.abs() > min(uncertainty, span.window) { return false }

  // Every try adds to the uncertainty, so that alone would let an obstruction pass for the stop. A
  // count that has drifted since may seem to be past one, so it has to be nearer to the end too.
  met = @obstructions[Int(heading)] else return true
  met.least_gap - gap > max(same_place, gap)
}

fn Ledger.is_same_obstruction(self, heading: End, start: Int, span: Span) -> Bool {
  met = @obstructions[Int(heading)] else return false
  gap = span.gap_to(heading, @position())
  (advance, margin) = (met.gap - gap, @inching.retry_margin())
  has_stayed = (met.gap - span.gap_to(heading, start)).abs() <= same_place
  gap > 0 and advance <= margin and (has_stayed or advance >= -margin)
}

// Starts the books again from an end stop. What was in the way of the other end may still be.
pub fn Ledger.reach_stop(edit self, end: End, span: Span) {
  claim @standing is :known
    and @reference == (if end is :open { span.travel } else { 0 })
    and @observed == 0
    and @inferred == 0
    and @uncertainty == span.at_stop + span.travel_error

  @obstructions[Int(end)] = none
  self = Ledger { ..Ledger.seated(end, span), obstructions: @obstructions }
}

// A count creeps while its motor is held, mostly backward. So if this is the same obstruction as
// last time, what has been inferred since is taken back. It may have been real, and so adds doubt.
pub fn Ledger.meet_obstruction(edit self, heading: End, start: Int, span: Span) {
  spec was = old self

  claim @standing == was.standing
    and @books().has_met_obstruction(was.books(), heading, start, span)

  // However uncertain it has become, it's put back near where it's counted, or near where it
  // started.
  claim (@position() - was.position()).abs() <= was.inching.retry_margin()
    or (@position() - start).abs() <= same_place

  // Only what's at a known place, and short of the end, can be remembered.
  gap = span.gap_to(heading, @position())
  if @standing is not :known or gap <= 0 { return }

  met = @obstructions[Int(heading)] else Obstruction { gap, least_gap: gap }
  advance = met.gap - gap
  if @is_same_obstruction(heading, start, span) {
    @record(Tally { inferred: -advance * heading.sign, doubt: advance.abs(), drift: advance.abs() })
  } else {
    @obstructions[Int(heading)] = Obstruction { gap, least_gap: min(gap, met.least_gap) }
  }

  // The move has finished, though an obstruction can't make up for too many taps.
  if not @inching.has_too_many_taps() { @clear_taps() }
}

// A Tally and a Ledger as claims see them, with numbers that can't overflow.
pub spec data Counts { observed: Int = 0, inferred: Int = 0, doubt: Int = 0, drift: Int = 0 }

pub spec data Books {
  standing: Standing,
  reference: Int,
  observed: Int,
  inferred: Int,
  uncertainty: Int,
  drift: Int,
  obstructions: [Obstruction?; 2],
  inching: Inching,
}

pub spec fn Tally.counts(self) -> Counts {
  Counts { observed: @observed, inferred: @inferred, doubt: @doubt, drift: @drift }
}

pub spec fn Counts.minus(self, other: Counts) -> Counts {
  Counts {
    observed: @observed - other.observed,
    inferred: @inferred - other.inferred,
    doubt: @doubt - other.doubt,
    drift: @drift - other.drift,
  }
}

pub spec fn Ledger.books(self) -> Books {
  Books {
    standing: @standing,
    reference: @reference,
    observed: @observed,
    inferred: @inferred,
    uncertainty: @uncertainty,
    drift: @drift,
    obstructions: @obstructions,
    inching: @inching,
  }
}

pub spec fn Books.plus(self, counts: Counts) -> Books {
  Books {
    ..self,
    observed: @observed + counts.observed,
    inferred: @inferred + counts.inferred,
    uncertainty: @uncertainty + counts.doubt,
    drift: @drift + counts.drift,
  }
}

// Says that these are the books that were `was`, but for what a tap adds or a finished move clears.
pub spec fn Books.differs_only_by_taps(self, was: Books) -> Bool {
  cost = @uncertainty - was.uncertainty
  0 <= cost <= min(@inching.doubt - was.inching.doubt, 1)
    and self == Books { ..was.plus(Counts { doubt: cost, drift: cost }), inching: @inching }
}

pub spec fn Books.position(self) -> Int { @reference + @observed + @inferred }

pub spec fn Books.gap_to(self, end: End, span: Span) -> Int {
  if end is :open { span.travel - @position() } else { @position() }
}

// Says that a stall here is this end's stop. It's within the window, and within the uncertainty
// unless a known position is past the end. If it's short of the end, it's also clearly past every
// obstruction, and nearer to the end than to any. It has had few taps, whose doubt hardly counts.
pub spec fn Books.is_at_stop(self, end: End, span: Span) -> Bool {
  gap = @gap_to(end, span)
  gap.abs() <= span.window
    and @inching.taps <= most_taps
    and (gap.abs() <= min(@uncertainty, @uncertainty + tap_leeway - @inching.doubt)
      or (@standing is :known and gap <= 0))
    and if gap > 0 and @obstructions[Int(end)] is some(met) {
      gap < met.least_gap - same_place and 2 * gap < met.least_gap
    }
}

// Says that a try from `start` has ended short of `end`, at the obstruction that it last met there.
// One that never left it may have been counted as going backward.
pub spec fn Books.is_at_same_obstruction(self, end: End, start: Int, span: Span) -> Bool {
  gap = @gap_to(end, span)
  start_gap = if end is :open { span.travel - start } else { start }
  near = same_place + 2 * min(@inching.taps, most_taps)
  @obstructions[Int(end)] is some(met)
    and gap > 0
    and gap >= met.gap - near
    and (gap <= met.gap + near or (start_gap - met.gap).abs() <= same_place)
}

// Says that a stall here is neither this end's stop nor clearly anything else. After many taps,
// that's anywhere that the uncertainty reaches the end from. After a few, the drift has to reach
// it.
pub spec fn Books.is_stall_unclear(self, end: End, start: Int, span: Span) -> Bool {
  gap = @gap_to(end, span)
  if @inching.taps > most_taps { return gap <= @uncertainty }
  @inching != Inching {}
    and gap.abs() <= @drift
    and not @is_at_stop(end, span)
    and not @is_at_same_obstruction(end, start, span)
}

// Says what an obstruction does to the books that were `was`. One that's short of the end is
// remembered. The same one again leaves the position where it did before, and the uncertainty grows
// by the difference. Any other leaves the position as it was counted.
pub spec fn Books.has_met_obstruction(self, was: Books, end: End, start: Int, span: Span) -> Bool {
  if was.standing is not :known or was.gap_to(end, span) <= 0 { return self == was }
  gap = @gap_to(end, span)
  shift = @position() - was.position()
  counted = was.plus(Counts { inferred: shift, doubt: shift.abs(), drift: shift.abs() })
  inching = if was.inching.taps > most_taps {
    was.inching
  } else {
    Inching { ..was.inching, taps: 0 }
  }

  self == Books { ..counted, obstructions: @obstructions, inching }
    and @obstructions[1 - Int(end)] == was.obstructions[1 - Int(end)]
    and @obstructions[Int(end)] is some(now)
    and now.gap == gap
    and match was.obstructions[Int(end)] {
      some(met) if was.is_at_same_obstruction(end, start, span) => now == met
      some(met) => shift == 0 and now.least_gap == min(gap, met.least_gap)
      none => shift == 0 and now.least_gap == gap
    }
}
