// Says which motors may start in each block. They're split by number into lots, which take turns.
//
// A turn lasts one block, and comes whether or not anything is waiting for it. In a queue, what one
// motor read would decide when another could start.

pub type Positive = Size where it >= 1

pub type Rota {
  pub readonly lot_size: Positive,
  pub readonly lots: Size,
  // The blocks from one lot's turn to the next one's.
  pub readonly gap: Positive,
  // The lot whose turn comes after `wait` more blocks.
  lot: Size = 0,
  wait: Size,
}
  claim @wait <= @gap and @lot < max(@lots, 1)

// The first turn is a whole gap away, since the Bank that this one replaces may just have had one.
pub fn Rota.new(motors: Size, lot_size: Positive, gap: Positive) -> Rota {
  Rota { lot_size, lots: motors.ceil_div(lot_size), gap, wait: gap }
}

// The rota a block later.
pub inline fn Rota.next(self) -> Rota {
  if @wait > 0 { return Rota { ..self, wait: @wait - 1 } }
  Rota { ..self, lot: if @lot + 1 < @lots { @lot + 1 } else { 0 }, wait: @gap - 1 }
}

// A single lot has no other to keep apart from.
pub inline fn Rota.lets_start(self, motor: Size) -> Bool {
  @lots <= 1 or (@wait == 0 and motor / @lot_size == @lot)
}

pub spec fn Rota.after(self, blocks: Int) -> Rota {
  if blocks <= 0 { self } else { @next().after(blocks - 1) }
}

// Two motors that may start less than a gap apart are in one lot, and it's the same block. So no
// more than `lot_size` starts are ever together.
pub proof fn Rota.keeps_lots_apart(self, motor: Size, other: Size, blocks: Size) {
  require @lots > 1, blocks < @gap, @lets_start(motor), @after(blocks).lets_start(other)
  claim blocks == 0 and (motor - other).abs() < @lot_size

  if blocks > 0 { @next().counts_down(blocks - 1) }
}

// Every motor has a turn in the next gap for each lot.
pub proof fn Rota.leaves_none_out(self, motor: Size) {
  require motor < @lots * @lot_size
  claim any blocks in 1..=@lots * @gap { @after(blocks).lets_start(motor) }

  (lot, next) = (motor / @lot_size, @next())
  ahead = if lot >= next.lot { lot - next.lot } else { lot + @lots - next.lot }
  next.comes_round(ahead, next.wait + ahead * @gap)
  prove @after(1 + next.wait + ahead * @gap).lets_start(motor)
}

proof fn Rota.counts_down(self, blocks: Int) {
  require 0 <= blocks <= @wait
  claim @after(blocks).wait == @wait - blocks and @after(blocks).lots == @lots

  if blocks > 0 { @next().counts_down(blocks - 1) }
}

proof fn Rota.comes_round(self, ahead: Int, blocks: Int) {
  require 0 <= ahead < @lots, blocks == @wait + ahead * @gap

  spec lot = if @lot + ahead < @lots { @lot + ahead } else { @lot + ahead - @lots }
  claim @after(blocks).wait == 0
    and @after(blocks).lot == lot
    and @after(blocks).lot_size == @lot_size

  decreases blocks

  if blocks > 0 {
    @next().comes_round(if @wait > 0 { ahead } else { ahead - 1 }, blocks - 1)
  }
}
