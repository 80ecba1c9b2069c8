// A louver whose readings drift with the day's heat.

import louvers { Angle, Bank, Settings, block_size }
import random
import ../simulator { Motor, Rig }
import ./support/motors { random_physics }
import ./wander { broken_rule }

// A resting louver's block is repeated this many times, to spare the simulator.
const repeats = 50

// The rates are shares of the stall current and of the supply, each hour. Each turns back at 3%.
pub data Heat {
  bank: Bank,
  rig: Rig,
  blocks_an_hour: F64,
  hours: F64 = 0.0,
  amps_rate: F64 = 0.0,
  volts_rate: F64 = 0.0,
}

// The driver is told where the louver starts.
pub fn Heat.new(motor: Motor, settings: Settings = Settings {}) -> Heat {
  Heat {
    bank: Bank.resume(settings, [Angle { degrees: motor.position / 20.0, uncertainty: 0.2 }]),
    rig: Rig.new([motor]),
    blocks_an_hour: 3600.0 * settings.sample_rate / F64(block_size),
  }
}

pub fn Heat.truth(self) -> F64 { @rig.motors[0].position / 20.0 }

// Simulates a block, and gives it to the driver this many times.
pub fn Heat.run(edit self, times: Size = 1) {
  hours = F64(times) / @blocks_an_hour
  edit physics = @rig.motors[0].physics
  warm(edit physics.offset_amps, edit @amps_rate, 3.0, hours)
  warm(edit physics.offset_volts, edit @volts_rate, 24.0, hours)
  @rig.run_block(motor => @bank.drive(motor))
  for _ in 0..times { @bank.update(@rig.currents, @rig.voltages) }
  @hours += hours
}

fn warm(edit offset: F64, edit rate: F64, full_scale: F64, hours: F64) {
  if (offset / full_scale + rate * hours).abs() > 0.03 { rate = -rate }
  offset += full_scale * rate * hours
}

// Returns the rule that's broken, if the louver doesn't keep its count.
pub fn Heat.rest(edit self, hours: F64) -> Text? {
  until = @hours + hours

  // It may have to spring back from a stop first.
  for _ in 0..20 { @run() }
  before = @bank.count(0)
  while @hours < until { @run(repeats) }
  if @bank.count(0) != before { return "its count changed while it stood still" }
  none
}

// Returns the first rule that the move breaks.
pub fn Heat.move_to(edit self, degrees: F64) -> Text? {
  @bank.move_to(0, degrees)
  while @bank.status(0) is :moving {
    before = @bank.count(0)
    @run()
    if broken_rule(before, @bank.count(0), @rig.motors[0].position) is some(rule) {
      return "on the way to {degrees}°: {rule}"
    }
  }

  is_end = degrees == 0.0 or degrees == 90.0
  truth = @truth().clamp(0.0, 90.0)  // A strong motor presses a little way into the stop.
  if @bank.status(0) is :idle and truth.is_near(degrees, if is_end { 0.05 } else { 1.5 }) {
    return none
  }

  "sent to {degrees}°, {@bank.status(0).name} at {@truth().to_fixed(2)}°"
}

// Any sound motor, with any errors in its readings, which drift either way at up to the limit. It
// rests for `pause` hours between its moves. Returns the first rule that it breaks.
pub fn drifting_day(seed: Int, settings: Settings, hours: F64, pause: F64) -> Text? {
  var rng = random.new(seed)
  var physics = random_physics(0.0, edit rng)
  physics.offset_amps = 0.18 * rng.float() - 0.09
  physics.offset_volts = 1.44 * rng.float() - 0.72
  var heat = Heat.new(Motor.new(physics, 1800.0 * rng.float(), seed), settings)
  heat.amps_rate = (0.06 * rng.float() - 0.03).clamp(-0.01, 0.01)
  heat.volts_rate = (0.06 * rng.float() - 0.03).clamp(-0.01, 0.01)
  while heat.hours < hours {
    reach = if rng.chance(0.7) { 2.0 } else { 90.0 }
    degrees = (heat.truth() + reach * (2.0 * rng.float() - 1.0)).clamp(0.0, 90.0)
    if heat.move_to(degrees) is some(rule) { return rule }
    if pause > 0.0 and heat.rest(pause) is some(rule) { return rule }
  }

  none
}
