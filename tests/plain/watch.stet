// Notices when a driven motor has stalled, or has stopped making ripples.

import ./counter { slowest_heard }
import ./model { Signals, signal_floor }
import /driver/settings { Scale }

pub type Alarm = stall | silence

// A circuit is open if the motor has had its voltage, and has never drawn a current.
type Circuit = untried | open | closed

// One Watch covers one spell of driving. Its times are in seconds.
pub type Watch { held: F64 = 0.0, silent: F64 = 0.0, circuit: Circuit = :untried }

pub fn Watch.new() -> Watch { Watch {} }

pub fn Watch.is_held(self) -> Bool { @held > 0.0 }

pub fn Watch.is_open_circuit(self) -> Bool { @circuit is :open }

// Says that a driven motor's voltage is only the bridge's. One that has drawn a current may be
// coasting, or have no load, so it's given as long as a stall to be heard.
pub fn Watch.is_disconnected(self, signals: Signals, found: u32, scale: Scale) -> Bool {
  is_unheard = @silent >= scale.stall_seconds and found == 0
  signals.amps.abs() < signal_floor and (@circuit is not :closed or is_unheard)
}

pub fn Watch.check(edit self, signals: Signals, emf: F64, was_heard: Bool, scale: Scale) -> Alarm? {
  if signals.amps.abs() >= signal_floor {
    @circuit = :closed
  } else if @circuit is :untried and is_powered(signals) {
    @circuit = :open
  }

  if was_heard {
    self = Watch { circuit: @circuit }
    return none
  }

  // A block that looks free only winds the time back, so a glitch can't hide a stall for long.
  step = if looks_held(signals, emf) { scale.block_seconds } else { -scale.block_seconds }
  @held = max(@held + step, 0.0)
  @silent += scale.block_seconds
  if @held >= scale.stall_seconds { return :stall }
  if @silent >= scale.silence_seconds { return :silence }
  none
}

// On less than half its supply a motor may stop from friction alone, which says nothing of a stop.
fn is_powered(signals: Signals) -> Bool { signals.volts.abs() >= 0.5 }

fn looks_held(signals: Signals, emf: F64) -> Bool {
  is_powered(signals) and emf * signals.volts.sign() < slowest_heard * max(signals.volts.abs(), 1.0)
}
