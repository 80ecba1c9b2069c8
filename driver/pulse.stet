// Measures a motor's resistance from a pulse that's too short for its ripples to be counted.
//
// The speed grows with the charge that has passed, and friction takes it away at a steady rate. The
// coast shows both, with no current to cloud them. That gives the back-EMF all through the pulse,
// and the rest of the voltage was the drop across the winding. The units are the model's.

import ./rows { Lane, Mask, Row, has, lanes, lanes_where, zeros }
import ./zero { Signals }

// A longer drive isn't a pulse, since some of its ripples may have been counted.
const longest_seconds = 0.036

// Less than this share of the stall current isn't an inrush.
pub const inrush_amps = 0.1

// A coast that bends by more than this from one block to the next has hit something, or stopped.
const most_bend = 0.005

pub type Pulse {
  // Sums over the drive, and the block in which its current dies. Over all of those, the voltage
  // across the winding's inductance comes to nothing.
  blocks: Row = zeros,
  pub readonly charge: Row = zeros,
  charge_sum: Row = zeros,
  volts_sum: Row = zeros,
  // The back-EMF in the first two blocks after that.
  first: Row = zeros,
  second: Row = zeros,
  // The lanes whose next block is part of the drive, or is each of the three that follow it.
  driving: Mask = 0,
  at_first: Mask = 0,
  at_second: Mask = 0,
  at_third: Mask = 0,
}

pub fn Pulse.new() -> Pulse { Pulse {} }

pub inline fn Pulse.reading_coast(self) -> Mask { @at_first | @at_second | @at_third }

// Keeps measuring the motors that are `active`, and starts again on those that were at rest.
// Returns whether any lane needs this block.
pub inline fn Pulse.follow(edit self, active: Mask, woken: Mask) -> Bool {
  @driving = (@driving & active) | woken
  @driving | @reading_coast() != 0
}

// Takes the next block. Returns the lanes in which it's the last, so that they can be measured.
pub inline fn Pulse.add(
  edit self,
  signals: Signals,
  woken: Mask,
  driven: Mask,
  block_seconds: F64,
) -> Mask {
  Signals { volts, amps } = signals
  for k in 0..lanes {
    if has(woken, k) {
      @blocks[k] = 0.0
      @charge[k] = 0.0
      @charge_sum[k] = 0.0
      @volts_sum[k] = 0.0
    }

    if has(@driving, k) {
      @blocks[k] += 1.0
      @charge_sum[k] += @charge[k] + 0.5 * amps[k]
      @charge[k] += amps[k]
      @volts_sum[k] += volts[k]
    }

    if has(@at_first, k) { @first[k] = volts[k] }
    if has(@at_second, k) { @second[k] = volts[k] }
  }

  short = @driving & lanes_where(k => @blocks[k] * block_seconds <= longest_seconds)
  cut = short & ~driven & lanes_where(k => amps[k].abs() < inrush_amps)
  finished = @at_third
  @driving = short & ~cut
  @at_third = @at_second
  @at_second = @at_first
  @at_first = cut & lanes_where(k => @charge[k].abs() >= inrush_amps)
  finished
}

// `third` is the back-EMF in the last block.
pub inline fn Pulse.clean_coasts(self, third: Row) -> Mask {
  lanes_where(k => {
    forward = if @charge[k] < 0.0 { -third[k] } else { third[k] }
    forward > most_bend and (@first[k] - @second[k]).is_near(@second[k] - third[k], most_bend)
  })
}

// One block of drive may hardly coast. It has so little back-EMF that a rough figure will do.
pub inline fn Pulse.briefest(self) -> Mask { lanes_where(k => @blocks[k] <= 2.0) }

pub inline fn Pulse.resistance(self, k: Lane) -> F64 {
  blocks = @blocks[k]
  slowing = @first[k] - @second[k]
  emf_per_charge = (@first[k] + slowing * (blocks + 0.5)) / @charge[k]
  emf_sum = emf_per_charge * @charge_sum[k] - 0.5 * slowing * blocks * blocks
  (@volts_sum[k] - emf_sum) / @charge[k]
}
