// Passes a Bank's blocks and commands to the trackers, which each look after a row of its louvers.

part of louvers

simd fn Bank.track(edit self, currents: [i16], voltages: [i16]) {
  claim @louvers.size == old @louvers.size and identical(@scale, old @scale) and @rota == old @rota
  claim every motor in 0..@louvers.size { @block_since(old self, motor).keeps_rules(@scale) }
  claim every motor in 0..@louvers.size {
    @block_since(old self, motor).report.has_turn == @rota.lets_start(motor)
  }

  for row in 0..@trackers.size {
    invariant every motor in row * lanes..@louvers.size {
      identical(@louvers[motor], (old @louvers)[motor])
    }

    invariant every motor in 0..min(row * lanes, @louvers.size) {
      (r, k) = (motor / lanes, motor % lanes)
      (before, after) = ((old @louvers)[motor], @louvers[motor])
      block = block_of(k, (old @trackers)[r], before, @trackers[r], after, @scale)
      @trackers[r].watches(k, after, @scale)
        and block.keeps_rules(@scale)
        and block.report.has_turn == @rota.lets_start(motor)
        and @scale.allows(after.span)
    }

    prefetch(currents, row)
    prefetch(voltages, row)
    first = row * lanes
    turns = lanes_where(k => @rota.lets_start(first + k))
    edit louvers = @louvers[first..min(first + lanes, @louvers.size)]
    @trackers[row].update(edit @filters, row, edit louvers, turns, @scale)
  }
}

// Blocks often lie one after another, in a ring or a recording, and then this spares the filter
// from waiting for memory. Two blocks on is still the next if currents and voltages alternate.
// Otherwise it only wastes a little cache. Each row fetches its share, so that the fetches overlap
// its work.
inline fn prefetch(samples: [i16], row: Size) {
  share = lanes * block_size
  for at in 0..share by samples_per_cache_line {
    samples.prefetch(2 * samples.size + row * share + at)
  }
}

const samples_per_cache_line = 32

// The louver's ledger, with the counts that are waiting for it.
fn Bank.ledger(self, motor: Size) -> Ledger {
  claim result.books() == @books(motor)

  var ledger = @louvers[motor].ledger
  ledger.record(@trackers[motor / lanes].tally(motor % lanes))
  ledger
}

fn Bank.command(edit self, motor: Size, give: fn(edit Louver)) {
  @trackers[motor / lanes].command(motor % lanes, edit @louvers[motor], @scale, give)
}
