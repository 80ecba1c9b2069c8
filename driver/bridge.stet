// What the driver and the hardware agree on.

// The driver takes samples, and sets the bridges, a block at a time. The filter marks a block's
// ripples in the bits of a u32.
pub const block_size = 32

// What a motor's H-bridge should do. `off` leaves the terminals open, so that the motor coasts.
pub table Drive | sign: Int {
  off           | 0
  closing       | -1
  opening       | 1
}
