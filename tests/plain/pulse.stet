// Measures a motor's resistance from a pulse that's too short for its ripples to be counted.
//
// The speed grows with the charge that has passed, and friction takes it away at a steady rate. The
// coast shows both, with no current to cloud them. That gives the back-EMF all through the pulse,
// and the rest of the voltage was the drop across the winding. The units are the model's.

// A longer drive isn't a pulse, since some of its ripples may have been counted.
const longest_seconds = 0.036

// Less than this share of the stall current isn't an inrush.
const inrush_amps = 0.1

// A coast that bends by more than this from one block to the next has hit something, or stopped.
const most_bend = 0.005

type Stage = driving | coasting | over

pub type Pulse {
  stage: Stage = :driving,
  // Sums over the drive, and the block in which its current dies. Over all of those, the voltage
  // across the winding's inductance comes to nothing.
  blocks: Int = 0,
  pub readonly charge: F64 = 0.0,
  charge_sum: F64 = 0.0,
  volts_sum: F64 = 0.0,
  // The back-EMF in the next few blocks.
  coast: [F64; 3] = [0.0; 3],
  coast_blocks: Size = 0,
}

pub fn Pulse.new() -> Pulse { Pulse {} }

pub fn Pulse.is_reading_coast(self) -> Bool { @stage is :coasting }

// Takes each block since the motor was at rest. Returns the resistance once, if it can be told.
pub fn Pulse.add(edit self, volts: F64, amps: F64, is_driven: Bool, block_seconds: F64) -> F64? {
  match @stage {
    :driving => {
      @blocks += 1
      @charge_sum += @charge + 0.5 * amps
      @charge += amps
      @volts_sum += volts
      if F64(@blocks) * block_seconds > longest_seconds {
        @stage = :over
      } else if not is_driven and amps.abs() < inrush_amps {
        @stage = if @charge.abs() < inrush_amps { :over } else { :coasting }
      }
    }
    :coasting => {
      @coast[@coast_blocks] = volts
      @coast_blocks += 1
      if @coast_blocks == @coast.size {
        @stage = :over
        return @resistance()
      }
    }
    :over => {}
  }

  none
}

pub fn Pulse.has_clean_coast(self) -> Bool {
  [first, second, third] = @coast
  third * @charge.sign() > most_bend and (first - second).is_near(second - third, most_bend)
}

fn Pulse.resistance(self) -> F64? {
  // One block of drive may hardly coast. It has so little back-EMF that a rough figure will do.
  if @blocks > 2 and not @has_clean_coast() { return none }

  blocks = F64(@blocks)
  slowing = @coast[0] - @coast[1]
  emf_per_charge = (@coast[0] + slowing * (blocks + 0.5)) / @charge
  emf_sum = emf_per_charge * @charge_sum - 0.5 * slowing * blocks * blocks
  (@volts_sum - emf_sum) / @charge
}
