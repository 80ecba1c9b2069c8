import ./model { Timing }
import ./zero { Signals }

// One motor, in the first lane.
type Trial { free_ripples: F64, model: Model = Model.new(), counter: Counter = Counter.new() }

fn Trial.count(edit self, volts: F64, amps: F64, found: u32, is_driven: Bool) -> Tally {
  signals = Signals { volts: [volts; lanes], amps: [amps; lanes] }
  timing = Timing { free_ripples: @free_ripples, block_seconds: 0.0032 }
  motion = @model.advance(signals, u8(Int(is_driven)), timing)
  _ = @counter.count(edit @model, motion, [found; lanes], u8(Int(is_driven)))
  @counter.take_tally(0)
}

// A motor that turns at one ripple a block, by a model that's exact when `volts` is 0.9.
fn count_blocks(edit trial: Trial, edit total: Tally, volts: F64, found: [u32]) {
  for ripples in found {
    tally = trial.count(volts, F64(0.1).copysign(volts), ripples, true)
    total.observed += tally.observed
    total.inferred += tally.inferred
    total.doubt += tally.doubt
  }
}

const on_time: u32 = 1 << 8
const stray: u32 = 1 << 24

// Locks on to a steady ripple, and returns what the blocks after that add.
fn tally_after_lock(volts: F64, found: [u32]) -> Tally {
  var trial = Trial { free_ripples: 1.25 }, before = Tally {}, after = Tally {}
  count_blocks(edit trial, edit before, volts, List.filled(200, on_time))
  count_blocks(edit trial, edit after, volts, found)
  after
}

test "steady ripples are observed with the voltage's sign, even if the model began 10% out" {
  volts = each(0.82, 0.9, 0.98)
  expect tally_after_lock(volts, List.filled(500, on_time)) == Tally { observed: 500 }
  expect tally_after_lock(-volts, List.filled(500, on_time)) == Tally { observed: -500 }
}

// As far as a gain that is within its range can make up for.
type Percent = Int where -14 <= it <= 20

test "a calibrated model that's then thrown out soon counts every steady ripple again" (
  change: Percent,
) {
  var trial = Trial { free_ripples: 1.25 }, before = Tally {}, after = Tally {}
  volts = 0.9 + 0.008 * F64(change)
  count_blocks(edit trial, edit before, 0.9, List.filled(200, on_time))
  count_blocks(edit trial, edit before, volts, List.filled(200, on_time))
  count_blocks(edit trial, edit after, volts, List.filled(500, on_time))
  expect after == Tally { observed: 500 }
}

test "a few missed ripples are inferred, at no cost in certainty" {
  found = [on_time, 0, on_time, 0, 0, 0, on_time]
  expect tally_after_lock(0.9, found) == Tally { observed: 3, inferred: 4 }
}

test "a ripple between two real ones isn't counted" {
  found = [on_time | stray, on_time | stray, stray, on_time]
  expect tally_after_lock(0.9, found) == Tally { observed: 3, inferred: 1 }
}

test "a long gap is filled in, and adds doubt" {
  tally = tally_after_lock(0.98, List.filled(100, u32(0)) + List.filled(10, on_time))
  expect tally.observed == 7 and tally.inferred == 103
  expect 3 <= tally.doubt <= 8
}

test "coasting is counted from the voltage, whatever the filter finds" {
  var trial = Trial { free_ripples: 2.0 }, inferred = 0
  for block in 0..20 {
    volts = -1.0 + F64(block) / 20.0
    tally = trial.count(volts, 0.0, on_time, false)
    expect tally.observed == 0
    inferred += tally.inferred
  }

  expect inferred == -21
}

test "ripples that are often missed cost doubt, until they have been even for a while" {
  worn = List.filled_by(120, block => if block % 6 == 0 { 0 } else { on_time })
  doubt = tally_after_lock(0.9, worn).doubt
  expect 35 <= doubt <= 48
  expect tally_after_lock(0.9, worn + List.filled(1000, on_time)).doubt <= doubt + 25
}
