// Decides when to cut the power so that a louver coasts to its target. Friction is nearly constant,
// so a coast's length goes as the square of the back-EMF that it starts from.

import /driver/ledger { End }
import ./model { Motion }

// A cut at less than this back-EMF ends a short pulse, while the motor is still speeding up.
const pulse_emf = 0.5

data Cut { heading: End, position: Int, emf: F64 }

pub type Glide {
  // The ripples that it would coast from the free speed, toward each end. Its weight helps one way.
  reach: [F64; 2],
  // How much further than that a short pulse goes, as when the board sets its bridges late.
  pulse_extra: F64 = 0.0,
  // The back-EMF in the last block, and how much that had grown.
  emf: F64 = 0.0,
  growth: F64 = 0.0,
  cut: Cut? = none,
}

pub fn Glide.new(reach: F64) -> Glide { Glide { reach: [reach, reach] } }

pub fn Glide.follow(edit self, motion: Motion) {
  // Growth is used to look a block ahead, so a glitch in the voltage mustn't count for much.
  @growth = (motion.emf.abs() - @emf).clamp(0.0, 0.25)
  @emf = motion.emf.abs()
}

// Says whether cutting now would end nearer the target than cutting after one more block.
pub fn Glide.should_cut(self, heading: End, remaining: Int, free_ripples: F64) -> Bool {
  now = @emf + 0.5 * @growth
  next = now + @growth
  2.0 * F64(remaining) <= @coast(heading, now) + @coast(heading, next) + next * free_ripples
}

fn Glide.coast(self, heading: End, emf: F64) -> F64 {
  @reach[Int(heading)] * emf * emf + if emf < pulse_emf { @pulse_extra } else { 0.0 }
}

pub fn Glide.start_coast(edit self, heading: End, position: Int) {
  @cut = Cut { heading, position, emf: @emf + 0.5 * @growth }
}

pub fn Glide.abandon_coast(edit self) { @cut = none }

// Learns from the coast that has just ended at `position`, if there was one.
pub fn Glide.end_coast(edit self, position: Int) {
  cut = @cut.take() else return
  surprise = F64((position - cut.position) * cut.heading.sign) - @coast(cut.heading, cut.emf)
  if cut.emf < pulse_emf {
    @pulse_extra += 0.5 * surprise
  } else {
    @reach[Int(cut.heading)] += 0.5 * surprise / (cut.emf * cut.emf)
  }
}
