// Notices when a driven motor has stalled, or has stopped making ripples.

import ./counter { slowest_heard }
import ./rows { Lane, Mask, Row, at_least, has, lanes, lanes_where, zeros }
import ./settings { Scale }
import ./zero { Signals }

pub type Alarm = stall | silence

// Each lane covers one spell of driving, and starts again when its motor is off.
pub type Watch {
  // In seconds.
  held: Row = zeros,
  silent: Row = zeros,
  // The latest back-EMF, in the direction that the motor is driven.
  pub readonly forward_emf: Row = zeros,
  // The motors that have had their voltage, and those that have drawn a current.
  powered: Mask = 0,
  conducting: Mask = 0,
  // Those whose ripples have shown wear.
  worn: Mask = 0,
}

pub fn Watch.new() -> Watch { Watch {} }

pub fn Watch.is_held(self, k: Lane) -> Bool { @held[k] > 0.0 }

pub fn Watch.is_open_circuit(self, k: Lane) -> Bool { has(@powered & ~@conducting, k) }

pub fn Watch.is_worn(self, k: Lane) -> Bool { has(@worn, k) }

pub inline fn Watch.note_wear(edit self, worn: Mask, driven: Mask) {
  @worn = driven & (@worn | worn)
}

// The motors whose voltage is only the bridge's, since their circuit is open. One that has drawn a
// current may be coasting, or have no load, so it's given as long as a stall to be heard.
pub inline fn Watch.disconnected(
  self,
  signals: Signals,
  found: [u32; lanes],
  driven: Mask,
  scale: Scale,
) -> Mask {
  unheard = lanes_where(k => @silent[k] >= scale.stall_seconds) & lanes_where(k => found[k] == 0)
  driven & ~signals.with_current() & (~@conducting | unheard)
}

pub inline fn Watch.alarm(self, k: Lane, scale: Scale) -> Alarm? {
  if @is_stalled(k, scale) { :stall } else if @is_silent(k, scale) { :silence } else { none }
}

pub inline fn Watch.alarmed(self, scale: Scale) -> Mask {
  lanes_where(k => @is_stalled(k, scale)) | lanes_where(k => @is_silent(k, scale))
}

inline fn Watch.is_stalled(self, k: Lane, scale: Scale) -> Bool { @held[k] >= scale.stall_seconds }

inline fn Watch.is_silent(self, k: Lane, scale: Scale) -> Bool {
  @silent[k] >= scale.silence_seconds
}

pub inline fn Watch.check(
  edit self,
  signals: Signals,
  emf: Row,
  driven: Mask,
  heard: Mask,
  scale: Scale,
) {
  // On less than half its supply a motor may stop from friction alone, which says nothing of a
  // stop.
  powered = lanes_where(k => signals.volts[k].abs() >= 0.5)
  @powered = driven & (@powered | powered)
  @conducting = driven & (@conducting | signals.with_current())

  unheard = driven & ~heard
  for k in 0..lanes {
    forward_emf = if signals.volts[k] < 0.0 { -emf[k] } else { emf[k] }
    @forward_emf[k] = forward_emf

    // A hot winding that hasn't been measured seems to leave a share of the voltage as back-EMF, so
    // a high supply raises the limit.
    limit = slowest_heard * at_least(signals.volts[k].abs(), 1.0)
    looks_held = has(powered, k) and forward_emf < limit

    // A block that looks free only winds the time back, so a glitch can't hide a stall for long.
    step = if looks_held { scale.block_seconds } else { -scale.block_seconds }
    @held[k] = if has(unheard, k) { at_least(@held[k] + step, 0.0) } else { 0.0 }
    @silent[k] = if has(unheard, k) { @silent[k] + scale.block_seconds } else { 0.0 }
  }
}
