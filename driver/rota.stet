// Says which motors may start in each block. They're split by number into lots, which take turns.
//
// A turn lasts one block, and comes whether or not anything is waiting for it. In a queue, what one
// motor read would decide when another could start.

pub type Positive = Size where it >= 1

pub type Rota {
  pub readonly lot_size: Positive,
  pub readonly lots: Size,
  // The blocks from one lot's turn to the next one's.
  pub readonly gap: Positive,
  // The lot whose turn comes after `wait` more blocks.
  lot: Size = 0,
  wait: Size,
}

// The first turn is a whole gap away, since the Bank that this one replaces may just have had one.
pub fn Rota.new(motors: Size, lot_size: Positive, gap: Positive) -> Rota {
  Rota { lot_size, lots: motors.ceil_div(lot_size), gap, wait: gap }
}

// The rota a block later.
pub inline fn Rota.next(self) -> Rota {
  if @wait > 0 { return Rota { ..self, wait: @wait - 1 } }
  Rota { ..self, lot: if @lot + 1 < @lots { @lot + 1 } else { 0 }, wait: @gap - 1 }
}

// A single lot has no other to keep apart from.
pub inline fn Rota.lets_start(self, motor: Size) -> Bool {
  @lots <= 1 or (@wait == 0 and motor / @lot_size == @lot)
}
