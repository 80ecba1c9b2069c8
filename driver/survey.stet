// Works out a louver's travel from three sweeps between its stops, or its error from just one.

import ./ledger { End, Span }
import ./settings { Scale }

// The ripples from one stall to the next, and the uncertainty and drift that they added.
pub data Sweep { count: Int = 0, uncertainty: Size = 0, drift: Size = 0 }

const sweeps_needed = 3

// In ripples. Sweeps that differ by more weren't all between the same two stops.
const agreement = 8

// A measurement that's under way. Its first stall only marks where the first sweep starts.
pub type Survey {
  pub readonly stalls: Size = 0,
  pub readonly sweeps: [Sweep; sweeps_needed] = [Sweep {}; sweeps_needed],
}

pub type Finding = go_on | too_short | inconclusive | measured(Span)

pub fn Survey.new() -> Survey { Survey {} }

// It goes open, closed, open and closed.
pub fn Survey.heading(self) -> End {
  if @stalls % 2 == 0 { :open } else { :closed }
}

// Takes what was counted on the way to the latest stall.
pub fn Survey.add(edit self, sweep: Sweep, scale: Scale) -> Finding {
  proved require @stalls <= sweeps_needed

  spec counts = [old @sweeps[0].count, old @sweeps[1].count, sweep.count]

  claim @stalls == old @stalls + 1
  claim (result is :too_short) == (old @stalls > 0 and sweep.count < scale.shortest_travel)
  claim (result is :go_on) == (@stalls < 4 and result is not :too_short)

  // It keeps the first two sweeps as they were counted.
  claim if result is :go_on {
    every i in 0..2 {
      @sweeps[i] == if @stalls == i + 2 { sweep } else { old @sweeps[i] }
    }
  }

  // A travel is only taken from three counts that agree, and its error reaches each of them.
  claim if result is :measured(span) {
    scale.allows(span) and every i in 0..3 {
      (counts[i] - span.travel).abs() <= min(span.travel_error, 5)
        and every j in 0..3 { counts[i] - counts[j] <= 8 }
    }
  }

  @stalls += 1
  if @stalls == 1 { return :go_on }
  if sweep.count < scale.shortest_travel { return :too_short }
  @sweeps[@stalls - 2] = sweep
  if @stalls <= sweeps_needed { return :go_on }
  if span_from(@sweeps, scale) is some(span) { :measured(span) } else { :inconclusive }
}

fn span_from(sweeps: [Sweep; sweeps_needed], scale: Scale) -> Span? {
  [a, b, c] = sweeps
  (least, most) = (min(a.count, min(b.count, c.count)), max(a.count, max(b.count, c.count)))
  if most - least > agreement or not sweeps.all(sweep => sweep.is_trusted()) { return none }

  // This is the mean, to the nearest ripple. Any of the sweeps may be the true one, and each end of
  // it may have been anywhere in its stop's play.
  travel = (a.count + b.count + c.count + 1) / sweeps_needed
  drift = max(a.drift, max(b.drift, c.drift))
  scale.span_with(travel, max(most - travel, travel - least) + drift + 2 * scale.stop_play)
}

// A worn motor can miscount every sweep alike. It gains this much uncertainty if its ripples are
// uneven for a quarter of the way.
fn Sweep.is_trusted(self) -> Bool { @uncertainty <= @count / 10 }

// In ripples. A sweep counts at least this much more than the travel, since the louver presses into
// each stop.
const pressed_in = 1

// The span of a louver that has homed by this one sweep. It keeps the nominal travel, whose error
// is all that the sweep leaves open, unless the motor is sound and any stop covers the difference.
pub fn Sweep.homed_span(self, nominal: Span, is_worn: Bool) -> Span {
  miss = (@count - pressed_in - nominal.travel).abs()
  if miss < nominal.at_stop and not is_worn { return nominal }

  // An error of the whole travel already covers every angle.
  error = miss + if is_worn { @uncertainty } else { @drift }
  Span { ..nominal, travel_error: min(error, nominal.travel) }
}
