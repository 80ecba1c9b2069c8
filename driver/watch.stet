// Notices when a driven motor has stalled, or has stopped making ripples.

import ./counter { slowest_heard }
import ./model { Motion, Signals }
import ./settings { Scale }

pub type Alarm = stall | silence

// One Watch covers one spell of driving. Its times are in seconds.
pub type Watch { held: F64 = 0.0, silent: F64 = 0.0 }

pub fn Watch.new() -> Watch { Watch {} }

pub fn Watch.is_held(self) -> Bool { @held > 0.0 }

pub fn Watch.check(
  edit self,
  signals: Signals,
  motion: Motion,
  was_heard: Bool,
  scale: Scale,
) -> Alarm? {
  if was_heard {
    self = Watch {}
    return none
  }

  // A block that looks free only winds the time back, so a glitch can't hide a stall for long.
  step = if looks_held(signals, motion) { scale.block_seconds } else { -scale.block_seconds }
  @held = max(@held + step, 0.0)
  @silent += scale.block_seconds
  if @held >= scale.stall_seconds { return :stall }
  if @silent >= scale.silence_seconds { return :silence }
  none
}

// On less than half its supply a motor may stop from friction alone, which says nothing of a stop.
fn looks_held(signals: Signals, motion: Motion) -> Bool {
  signals.volts.abs() >= 0.5 and motion.emf * signals.volts.sign() < slowest_heard
}
