// Gives the driver and its plain version the same samples and commands, and compares every answer.

import louvers { Angle, Bank, Inching, Obstruction, Saved, Settings, block_size }
import random
import /driver/settings { Scale }
import ../simulator { Motor, Rig }
import ./plain/bank { PlainBank }
import ./wander { random_physics }

// Settings that still suit the simulator. Some scale its time, which changes how many blocks a
// start, a pulse, a stall and a wait may take.
pub const kinds = [
  Settings {},
  Settings { travel: 300, open_degrees: 15.0, end_window: 30 },
  Settings { travel: 300, open_degrees: 15.0, coast: 0.0, silence_time: 90ms },
  Settings { travel: 300, sample_rate: 40_000.0, free_speed: 2640.0, stall_time: 20ms },
  Settings { travel: 300, sample_rate: 100.0, free_speed: 6.6, stall_time: 4s, silence_time: 20s },
  Settings { travel: 300, sample_rate: 5.0, free_speed: 0.33, stall_time: 60s, silence_time: 5m },
]

// Settings at the edges of what's allowed, under which garbage makes the largest counts.
const odd_kinds = [
  Settings { volts_per_count: 0.24, amps_per_count: 0.03, ripple_amps: 0.03, free_speed: 1250.0 },
  Settings { travel: 1 << 53, coast: 1e17, ripple_amps: 0.001 },
  Settings { travel: 11, stop_play: 0, end_window: 4, free_speed: 1.0 },
]

// `blocks` is how many have been run, and `starts` has the block of each start so far.
pub data Twins {
  bank: Bank,
  plain: PlainBank,
  settings: Settings,
  blocks: Int = 0,
  starts: List<Int> = [],
}

// `shares` says how far open each louver is. Some start with no position, some with their own
// travel, and some with taps or an obstruction.
fn twins_of(settings: Settings, shares: [F64], edit rng: random.Rng) -> Twins {
  scale = Scale.new(settings)
  saved = shares.map(share => {
    angle = Angle {
      degrees: share * settings.open_degrees,
      uncertainty: 0.01 * settings.open_degrees * rng.float(),
    }

    (travel, travel_error) = if rng.chance(0.5) {
      (settings.travel, 0)
    } else {
      (rng.between(scale.shortest_travel, scale.longest_travel), rng.below(10))
    }

    bare = Saved { travel, travel_error, resistance: 0.5 + rng.float() }
    if rng.chance(0.2) { return bare }
    if rng.chance(0.5) { return Saved { ..bare, angle } }
    if rng.chance(0.5) {
      return Saved { ..bare, angle, inching: Inching { taps: rng.below(10), doubt: 1 } }
    }

    met = Obstruction { gap: rng.between(1, travel), least_gap: 1 }
    Saved { ..bare, angle, toward_closed: met, blocked_end: :closed }
  })

  Twins { bank: Bank.restore(settings, saved), plain: PlainBank.restore(settings, saved), settings }
}

// Now and then gives a louver a command, even if it's in the middle of another.
fn Twins.command(edit self, motor: Size, edit rng: random.Rng) {
  if not rng.chance(if @bank.status(motor) is :moving { 0.004 } else { 0.05 }) { return }
  kind = rng.below(22)
  if kind >= 20 {
    // If only one of them refuses, their answers will differ.
    @bank.measure(motor) catch _ {}
    @plain.measure(motor) catch _ {}
  } else if kind == 0 {
    @bank.forget(motor)
    @plain.forget(motor)
  } else if kind <= 2 {
    @bank.stop(motor)
    @plain.stop(motor)
  } else if kind > 3 and @bank.angle(motor) is some(now) {
    open = @settings.open_degrees
    reach = if kind < 14 { 30.0 * open / F64(@settings.travel) } else { open }
    degrees = (now.degrees + reach * (2.0 * rng.float() - 1.0)).clamp(0.0, open)
    @bank.move_to(motor, degrees)
    @plain.move_to(motor, degrees)
  } else {
    @bank.home(motor)
    @plain.home(motor)
  }
}

// Runs one block, and describes the first answer that differs.
pub fn Twins.update(edit self, currents: [i16], voltages: [i16]) -> Text? {
  before = List.filled_by(@bank.size(), motor => @bank.drive(motor))
  @bank.update(currents, voltages)
  @plain.update(currents, voltages)
  for motor in 0..@bank.size() {
    if @difference(motor) is some(text) { return text }
  }

  @blocks += 1
  for motor, was in before {
    if @bank.drive(motor) is not :off and @bank.drive(motor) != was { @starts.push(@blocks) }
  }

  if @has_too_many_starts() { "too many motors started together" } else { none }
}

fn Twins.has_too_many_starts(self) -> Bool {
  limit = @settings.most_starts else return false
  if limit >= @bank.size() or limit >= @starts.size { return false }
  blocks = @blocks - @starts[@starts.size - 1 - limit]
  F64(blocks * block_size) / @settings.sample_rate < 0.05
}

// The same, and then gives some commands.
pub fn Twins.run(edit self, currents: [i16], voltages: [i16], edit rng: random.Rng) -> Text? {
  if @update(currents, voltages) is some(text) { return text }
  for motor in 0..@bank.size() {
    @command(motor, edit rng)
    if @difference(motor) is some(text) { return "after a command, {text}" }
  }

  none
}

fn Twins.difference(self, motor: Size) -> Text? {
  (status, plain_status) = (@bank.status(motor).name, @plain.status(motor).name)
  if status != plain_status { return "motor {motor} is {status}, and not {plain_status}" }
  if @bank.drive(motor) != @plain.drive(motor) { return "motor {motor} has another drive" }
  if @bank.count(motor) != @plain.count(motor) { return "motor {motor} has another count" }
  if @bank.travel(motor) != @plain.travel(motor) { return "motor {motor} has another travel" }
  none
}

// Simulates motors of any wear and offsets, which meet with obstructions, gusts and broken wires.
pub fn simulated_difference(
  seed: Int,
  motors: Size,
  blocks: Size,
  most_starts: Int? = none,
) -> Text? {
  var rng = random.new(seed)
  settings = Settings { ..kinds[rng.below(kinds.size)], most_starts }
  shares = List.filled_by(motors, _ => rng.float())
  var twins = twins_of(settings, shares, edit rng)
  var rig = Rig.new(List.filled_by(motors, motor => {
    any_motor(F64(twins.bank.travel(motor)), shares[motor], edit rng)
  }))

  for block in 0..blocks {
    for edit motor in rig.motors { disturb(edit motor, edit rng) }
    rig.run_block(motor => twins.bank.drive(motor))
    if twins.run(rig.currents, rig.voltages, edit rng) is some(text) {
      return "seed {seed}, block {block}: {text}"
    }
  }

  none
}

pub fn any_motor(travel: F64, share: F64, edit rng: random.Rng) -> Motor {
  var physics = random_physics(rng.float(), edit rng)
  physics.travel = travel
  physics.offset_amps = 0.18 * rng.float() - 0.09
  physics.offset_volts = 1.44 * rng.float() - 0.72
  Motor.new(physics, share * travel, rng.below(1 << 32))
}

pub fn disturb(edit motor: Motor, edit rng: random.Rng) {
  match rng.below(4000) {
    0 => motor.obstruct(motor.physics.travel * rng.float())
    1 => motor.is_connected = false
    2 => motor.physics.weight_amps = 2.0 * rng.float() - 1.0
    3..=50 => {
      motor.clear_obstruction()
      motor.is_connected = true
      motor.physics.weight_amps = 0.04
    }
    else => {}
  }
}

// A spell of readings that no motor made: steady levels, a tone on the current, and noise.
pub data Spell {
  current: F64 = 0.0,
  voltage: F64 = 0.0,
  tone: F64 = 0.0,
  pitch: F64 = 0.0,
  noise: F64 = 0.0,
}

pub fn any_spell(edit rng: random.Rng) -> Spell {
  if rng.chance(0.4) { return Spell {} }
  Spell {
    current: any_level(edit rng),
    voltage: any_level(edit rng),
    tone: any_level(edit rng),
    pitch: 1.3 * rng.float(),
    noise: any_level(edit rng) * rng.float(),
  }
}

// Every order of magnitude is as likely, up to a little more than a converter can read.
fn any_level(edit rng: random.Rng) -> F64 {
  if rng.chance(0.2) { return 0.0 }
  (if rng.chance(0.5) { 1.0 } else { -1.0 }) * F64(2.0).pow(4.0 + 12.0 * rng.float())
}

// The current and the voltage that it reads as, at sample number `at`.
pub fn Spell.sample(self, at: Int, edit rng: random.Rng) -> (i16, i16) {
  current = @current + @tone * (@pitch * F64(at)).sin()
  (reading(current, @noise, edit rng), reading(@voltage, @noise, edit rng))
}

fn reading(level: F64, noise: F64, edit rng: random.Rng) -> i16 {
  i16((level + noise * (rng.float() - 0.5)).to_int_clamped(-32_768, 32_767))
}

// The same as `simulated_difference`, for spells of garbage.
pub fn garbage_difference(
  seed: Int,
  motors: Size,
  blocks: Size,
  most_starts: Int? = none,
) -> Text? {
  var rng = random.new(seed)
  kind = if rng.chance(0.5) {
    kinds[rng.below(kinds.size)]
  } else {
    odd_kinds[rng.below(odd_kinds.size)]
  }

  settings = Settings { ..kind, most_starts }
  var twins = twins_of(settings, List.filled_by(motors, _ => rng.float()), edit rng)
  var spells = List.filled(motors, Spell {}), currents = List<i16>(), voltages = List<i16>()
  fickleness = 0.5 * rng.float().powi(4)
  for block in 0..blocks {
    for edit spell in spells {
      if rng.chance(fickleness) { spell = any_spell(edit rng) }
    }

    currents.clear()
    voltages.clear()
    for at in block * block_size..(block + 1) * block_size {
      for spell in spells {
        (current, voltage) = spell.sample(at, edit rng)
        currents.push(current)
        voltages.push(voltage)
      }
    }

    if twins.run(currents, voltages, edit rng) is some(text) {
      return "seed {seed}, block {block}: {text}"
    }
  }

  none
}
