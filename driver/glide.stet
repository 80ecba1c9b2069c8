// Decides when to cut the power so that a louver coasts to its target. Friction is nearly constant,
// so a coast's length goes as the square of the back-EMF that it starts from.

import ./ledger { End }
import ./rows { Lane, Row, at_least, at_most, lanes, zeros }

// A cut at less than this back-EMF ends a short pulse, while the motor is still speeding up.
const pulse_emf = 0.5

// The size of the back-EMF in the latest block, and how much that had grown.
pub data Pace { emf: F64, growth: F64 }

pub data Paces { emf: Row = zeros, growth: Row = zeros }

pub inline fn Paces.follow(edit self, emf: Row) {
  for k in 0..lanes {
    // Growth is used to look a block ahead, so a glitch in the voltage mustn't count for much.
    @growth[k] = at_most(at_least(emf[k].abs() - @emf[k], 0.0), 0.25)
    @emf[k] = emf[k].abs()
  }
}

pub inline fn Paces.at(self, k: Lane) -> Pace { Pace { emf: @emf[k], growth: @growth[k] } }

inline fn Pace.emf_now(self) -> F64 { @emf + 0.5 * @growth }

// `reach` is the ripples that a louver would coast from the free speed. `pulse_extra` is how much
// further than that a short pulse goes, as when the board sets its bridges late.
pub data Coast { reach: F64, pulse_extra: F64 }

inline fn Coast.length(self, emf: F64) -> F64 {
  @reach * emf * emf + if emf < pulse_emf { @pulse_extra } else { 0.0 }
}

// Says whether cutting now would end nearer the target than cutting after one more block.
pub inline fn Coast.should_cut(self, pace: Pace, remaining: F64, free_ripples: F64) -> Bool {
  now = pace.emf_now()
  next = now + pace.growth
  2.0 * remaining <= @length(now) + @length(next) + next * free_ripples
}

// Says that a louver with this far to go should be driven for another block.
pub spec fn is_short_of(remaining: Int, coast: Coast, pace: Pace, free_ripples: F64) -> Bool {
  Int.of(remaining) is some(ripples) and not coast.should_cut(pace, F64(ripples), free_ripples)
}

data Cut { heading: End, position: Int, emf: F64 }

// Learns how a louver coasts. It has a reach toward each end, since its weight helps one way.
pub type Glide { reach: [F64; 2], pulse_extra: F64 = 0.0, cut: Cut? = none }

pub fn Glide.new(reach: F64) -> Glide { Glide { reach: [reach, reach] } }

pub fn Glide.coast(self, heading: End) -> Coast {
  Coast { reach: @reach[Int(heading)], pulse_extra: @pulse_extra }
}

pub fn Glide.start_coast(edit self, heading: End, position: Int, pace: Pace) {
  @cut = Cut { heading, position, emf: pace.emf_now() }
}

pub fn Glide.is_coasting(self) -> Bool { @cut is not none }

pub fn Glide.abandon_coast(edit self) { @cut = none }

// Learns from the coast that has just ended at `position`, if there was one.
pub fn Glide.end_coast(edit self, position: Int) {
  cut = @cut.take() else return
  surprise = F64((position - cut.position) * cut.heading.sign) - @coast(cut.heading).length(cut.emf)
  if cut.emf < pulse_emf {
    @pulse_extra += 0.5 * surprise
  } else {
    @reach[Int(cut.heading)] += 0.5 * surprise / (cut.emf * cut.emf)
  }
}
