// The terms that a Bank's claims are written in. None of this is ever run.

part of louvers

// The louver's books, with the counts that are waiting for them. It's what `count` reports.
spec fn Bank.books(self, motor: Int) -> Books {
  require 0 <= motor < @louvers.size

  @state(motor).books
}

spec fn Bank.state(self, motor: Int) -> State {
  require 0 <= motor < @louvers.size

  @trackers[motor / lanes].state(motor % lanes, @louvers[motor])
}

// What the update that made this Bank from `was` did to a louver.
spec fn Bank.block_since(self, was: Bank, motor: Int) -> Block {
  require 0 <= motor < @louvers.size, was.louvers.size == @louvers.size

  (row, k) = (motor / lanes, motor % lanes)
  block_of(k, was.trackers[row], was.louvers[motor], @trackers[row], @louvers[motor], @scale)
}

spec fn same_spans(was: Bank, now: Bank) -> Bool {
  now.louvers.size == was.louvers.size
    and every motor in 0..now.louvers.size { now.louvers[motor].span == was.louvers[motor].span }
}

// Says that no louver has gained or lost a position, and that no travel or position has changed.
spec fn same_books(was: Bank, now: Bank) -> Bool {
  same_spans(was, now) and every motor in 0..now.louvers.size {
    before = was.books(motor)
    after = now.books(motor)
    after == before or (before.standing is not :known and after.standing is not :known)
  }
}

// Says that every other louver reports what it did, and that all that tracks it is as it was.
spec fn leaves_others_alone(was: Bank, now: Bank, motor: Size) -> Bool {
  now.louvers.size == was.louvers.size
    and identical(now.scale, was.scale)
    and now.rota == was.rota
    and identical(now.filters, was.filters)
    and (every other in 0..now.louvers.size {
      other == motor
        or (identical(now.louvers[other], was.louvers[other])
          and now.books(other) == was.books(other))
    })
    and every row in 0..now.trackers.size {
      if row == motor / lanes {
        now.trackers[row].differs_only_at(motor % lanes, was.trackers[row])
      } else {
        identical(now.trackers[row], was.trackers[row])
      }
    }
}
