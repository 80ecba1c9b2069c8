// Gives the driver and its plain version the same samples and commands, and compares every answer.

import louvers { Angle, Bank, Inching, Obstruction, Saved, Settings, block_size }
import random
import /driver/settings { Scale }
import ../../simulator { Rig }
import ../plain/bank { PlainBank }
import ../support/garbage { Spell, any_spell }
import ../support/kinds { kinds, odd_kinds }
import ../support/motors { any_motor, disturb }

// `blocks` is how many have been run, and `starts` has the block of each start so far.
pub data Twins {
  bank: Bank,
  plain: PlainBank,
  settings: Settings,
  blocks: Int = 0,
  starts: List<Int> = [],
}

// `shares` says how far open each louver is. Some start with no position, some with their own
// travel, and some with taps or an obstruction.
fn twins_of(settings: Settings, shares: [F64], edit rng: random.Rng) -> Twins {
  scale = Scale.new(settings)
  saved = shares.map(share => {
    angle = Angle {
      degrees: share * settings.open_degrees,
      uncertainty: 0.01 * settings.open_degrees * rng.float(),
    }

    (travel, travel_error) = if rng.chance(0.5) {
      (settings.travel, 0)
    } else {
      (rng.between(scale.shortest_travel, scale.longest_travel), rng.below(10))
    }

    bare = Saved { travel, travel_error, resistance: 0.5 + rng.float() }
    if rng.chance(0.2) { return bare }
    if rng.chance(0.5) { return Saved { ..bare, angle } }
    if rng.chance(0.5) {
      return Saved { ..bare, angle, inching: Inching { taps: rng.below(10), doubt: 1 } }
    }

    met = Obstruction { gap: rng.between(1, travel), least_gap: 1 }
    Saved { ..bare, angle, toward_closed: met, blocked_end: :closed }
  })

  Twins { bank: Bank.restore(settings, saved), plain: PlainBank.restore(settings, saved), settings }
}

// Now and then gives a louver a command, even if it's in the middle of another.
fn Twins.command(edit self, motor: Size, edit rng: random.Rng) {
  if not rng.chance(if @bank.status(motor) is :moving { 0.004 } else { 0.05 }) { return }
  kind = rng.below(22)
  if kind >= 20 {
    // If only one of them refuses, their answers will differ.
    @bank.measure(motor) catch _ {}
    @plain.measure(motor) catch _ {}
  } else if kind == 0 {
    @bank.forget(motor)
    @plain.forget(motor)
  } else if kind <= 2 {
    @bank.stop(motor)
    @plain.stop(motor)
  } else if kind > 3 and @bank.angle(motor) is some(now) {
    open = @settings.open_degrees
    reach = if kind < 14 { 30.0 * open / F64(@settings.travel) } else { open }
    degrees = (now.degrees + reach * (2.0 * rng.float() - 1.0)).clamp(0.0, open)
    @bank.move_to(motor, degrees)
    @plain.move_to(motor, degrees)
  } else {
    @bank.home(motor)
    @plain.home(motor)
  }
}

// Runs one block, and describes the first answer that differs.
pub fn Twins.update(edit self, currents: [i16], voltages: [i16]) -> Text? {
  before = List.filled_by(@bank.size(), motor => @bank.drive(motor))
  @bank.update(currents, voltages)
  @plain.update(currents, voltages)
  for motor in 0..@bank.size() {
    if @difference(motor) is some(text) { return text }
  }

  @blocks += 1
  for motor, was in before {
    if @bank.drive(motor) is not :off and @bank.drive(motor) != was { @starts.push(@blocks) }
  }

  if @has_too_many_starts() { "too many motors started together" } else { none }
}

fn Twins.has_too_many_starts(self) -> Bool {
  limit = @settings.most_starts else return false
  if limit >= @bank.size() or limit >= @starts.size { return false }
  blocks = @blocks - @starts[@starts.size - 1 - limit]
  F64(blocks * block_size) / @settings.sample_rate < 0.05
}

// The same, and then gives some commands.
pub fn Twins.run(edit self, currents: [i16], voltages: [i16], edit rng: random.Rng) -> Text? {
  if @update(currents, voltages) is some(text) { return text }
  for motor in 0..@bank.size() {
    @command(motor, edit rng)
    if @difference(motor) is some(text) { return "after a command, {text}" }
  }

  none
}

fn Twins.difference(self, motor: Size) -> Text? {
  (status, plain_status) = (@bank.status(motor).name, @plain.status(motor).name)
  if status != plain_status { return "motor {motor} is {status}, and not {plain_status}" }
  if @bank.drive(motor) != @plain.drive(motor) { return "motor {motor} has another drive" }
  if @bank.count(motor) != @plain.count(motor) { return "motor {motor} has another count" }
  if @bank.travel(motor) != @plain.travel(motor) { return "motor {motor} has another travel" }
  none
}

// Simulates motors of any wear and offsets, which meet with obstructions, gusts and broken wires.
pub fn simulated_difference(
  seed: Int,
  motors: Size,
  blocks: Size,
  most_starts: Int? = none,
) -> Text? {
  var rng = random.new(seed)
  settings = Settings { ..kinds[rng.below(kinds.size)], most_starts }
  shares = List.filled_by(motors, _ => rng.float())
  var twins = twins_of(settings, shares, edit rng)
  var rig = Rig.new(List.filled_by(motors, motor => {
    any_motor(F64(twins.bank.travel(motor)), shares[motor], edit rng)
  }))

  for block in 0..blocks {
    for edit motor in rig.motors { disturb(edit motor, edit rng) }
    rig.run_block(motor => twins.bank.drive(motor))
    if twins.run(rig.currents, rig.voltages, edit rng) is some(text) {
      return "seed {seed}, block {block}: {text}"
    }
  }

  none
}

// The same as `simulated_difference`, for spells of garbage.
pub fn garbage_difference(
  seed: Int,
  motors: Size,
  blocks: Size,
  most_starts: Int? = none,
) -> Text? {
  var rng = random.new(seed)
  kind = if rng.chance(0.5) {
    kinds[rng.below(kinds.size)]
  } else {
    odd_kinds[rng.below(odd_kinds.size)]
  }

  settings = Settings { ..kind, most_starts }
  var twins = twins_of(settings, List.filled_by(motors, _ => rng.float()), edit rng)
  var spells = List.filled(motors, Spell {}), currents = List<i16>(), voltages = List<i16>()
  fickleness = 0.5 * rng.float().powi(4)
  for block in 0..blocks {
    for edit spell in spells {
      if rng.chance(fickleness) { spell = any_spell(edit rng) }
    }

    currents.clear()
    voltages.clear()
    for at in block * block_size..(block + 1) * block_size {
      for spell in spells {
        (current, voltage) = spell.sample(at, edit rng)
        currents.push(current)
        voltages.push(voltage)
      }
    }

    if twins.run(currents, voltages, edit rng) is some(text) {
      return "seed {seed}, block {block}: {text}"
    }
  }

  none
}
