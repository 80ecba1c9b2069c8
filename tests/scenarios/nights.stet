// Compares the driver with its plain version through an evening, a night that outlasts a
// louver's longest sleep, and the next morning.

import louvers { Angle, Bank, Settings, Status, block_size }
import math { tau }
import random
import /driver/waker { longest_sleep }
import ../../simulator { Motor, Physics, Rig }
import ../plain/bank { PlainBank }
import ../support/garbage { Spell }
import ./twins { Twins }

// What the first motor does all night, while the others rest. Their row is idle only if it's calm.
//   windy     The wind turns it.
//   waiting   It's sampled so fast that its wait for the wind to drop outlasts a sleep.
//   traveling It's driven, on a travel that's too long to finish.
pub table Night | status_at_dawn: Status {
  calm          | :idle
  windy         | :idle
  waiting       | :not_still
  traveling     | :moving
}

const motors = 3
const night_blocks = longest_sleep + longest_sleep / 4

// Simulating a whole night would be slow, so it repeats a recording of this many blocks.
const recorded_blocks = 64

const fast_sampling = Settings {
  sample_rate: 1e7,
  free_speed: 6.6e5,
  stall_time: 50us,
  silence_time: 500us,
}

table settings_for(night: Night) -> Settings {
  :calm or :windy => Settings {}
  :waiting        => fast_sampling
  :traveling      => Settings { travel: 1_800_000_000, open_degrees: 90e6 }
}

// A whole number of its ripples fit in the recording.
const running = Spell {
  current: 350.0,
  voltage: 24_000.0,
  tone: 20.0,
  pitch: tau * 119.0 / F64(recorded_blocks * block_size),
  noise: 8.0,
}

table spell_for(night: Night) -> Spell {
  :calm              => Spell {}
  :windy or :waiting => Spell { voltage: 500.0, noise: 60.0 }
  :traveling         => running
}

// Describes the first answer that differs, or anything else that goes wrong.
pub fn night_difference(night: Night) -> Text? {
  var rng = random.new(Int(night))
  settings = settings_for(night)
  saved = List.filled(motors, some(Angle { degrees: 45.0, uncertainty: 0.2 }))
  var twins = Twins {
    bank: Bank.resume(settings, saved),
    plain: PlainBank.resume(settings, saved),
    settings,
  }

  var rig = Rig.new(List.filled_by(motors, seed => Motor.new(Physics { wear: 0.3 }, 900.0, seed)))

  for motor in 0..motors { move_to(edit twins, motor, 30.0 + F64(motor)) }
  if simulate_blocks(edit twins, edit rig, 1000) is some(text) { return "in the evening, {text}" }

  recording = record(edit rig, spell_for(night), edit rng)
  if night is :waiting or night is :traveling {
    move_to(edit twins, 0, 0.9 * settings.open_degrees)
  }

  // A motor has to be started before it seems to turn.
  if night is :traveling and simulate_blocks(edit twins, edit rig, 1) is some(text) { return text }

  at_dusk = twins.bank.count(1)
  if replay(edit twins, recording, night_blocks) is some(text) { return text }
  if twins.bank.count(1) != at_dusk { return "a resting louver's count has changed" }
  status = twins.bank.status(0)
  if status != night.status_at_dawn { return "the first louver is {status.name} at dawn" }

  for block in 0..2000 {
    rig.run_block(motor => twins.bank.drive(motor))
    if twins.run(rig.currents, rig.voltages, edit rng) is some(text) {
      return "block {block} of the morning: {text}"
    }
  }

  none
}

fn move_to(edit twins: Twins, motor: Size, degrees: F64) {
  twins.bank.move_to(motor, degrees)
  twins.plain.move_to(motor, degrees)
}

fn simulate_blocks(edit twins: Twins, edit rig: Rig, blocks: Size) -> Text? {
  for _ in 0..blocks {
    rig.run_block(motor => twins.bank.drive(motor))
    if twins.update(rig.currents, rig.voltages) is some(text) { return text }
  }

  none
}

data Block { currents: List<i16>, voltages: List<i16> }

// Records the motors at rest, but with a spell in place of the first.
fn record(edit rig: Rig, spell: Spell, edit rng: random.Rng) -> List<Block> {
  List.filled_by(recorded_blocks, index => {
    rig.run_block(_ => :off)
    var block = Block { currents: rig.currents, voltages: rig.voltages }
    for at in 0..block_size {
      (current, voltage) = spell.sample(index * block_size + at, edit rng)
      block.currents[at * motors] = current
      block.voltages[at * motors] = voltage
    }

    block
  })
}

fn replay(edit twins: Twins, recording: [Block], blocks: Size) -> Text? {
  for index in 0..blocks {
    block = recording[index % recording.size]
    if twins.update(block.currents, block.voltages) is some(text) { return "block {index}: {text}" }
  }

  none
}
