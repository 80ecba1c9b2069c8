// Follows one lane through `Tracker.update`. Its louver is *pending* from when it's found to be due
// until it's woken, and *done* after that, or at once if it may sleep.

part of tracker

spec fn Tracker.has_tracked(self, was: Tracker, k: Lane, is_due: Bool, scale: Scale) -> Bool {
  @has_counted(was, k, scale)
    and if is_due {
      @waker.blocks[k] == was.waker.blocks[k] + 1
    } else {
      @is_in_order(k) and @may_sleep(was, k, scale)
    }
}

spec fn Tracker.has_counted(self, was: Tracker, k: Lane, scale: Scale) -> Bool {
  counts = @counter.waiting(k).minus(was.counter.waiting(k))
  is_plausible(counts, was.waker.standbys[k].drive, @report(k, scale))
}

spec fn Tracker.may_sleep(self, was: Tracker, k: Lane, scale: Scale) -> Bool {
  (standby, report) = (was.waker.standbys[k], @report(k, scale))
  moved = @counter.waiting(k).observed + @counter.waiting(k).inferred
  standby.lets_sleep(
    was.waker.blocks[k],
    @waker.blocks[k],
    report.alarm is not none,
    report.is_settled,
  )
    and if standby.drive is not :off and standby.is_exact(moved) {
      standby.has_room(moved, report.pace, scale.free_ripples)
    }
}

spec fn Tracker.has_woken(
  self,
  was: Tracker,
  k: Lane,
  before: Louver,
  after: Louver,
  scale: Scale,
) -> Bool {
  counted = before.state().plus(was.counter.waiting(k), was.waker.blocks[k] - 1)
  step = Step { was: counted, report: was.report(k, scale), now: @state(k, after) }
  step.keeps_rules(scale)
    and step.cuts_in_time(scale)
    and if has(@motors, k) { @watches(k, after, scale) }
}

spec fn is_pending(k: Lane, was: Tracker, now: Tracker, scale: Scale) -> Bool {
  now.has_counted(was, k, scale)
    and now.counter.waiting(k) == now.counted.waiting(k)
    and now.waker.blocks[k] == was.waker.blocks[k] + 1
}

spec fn is_done(
  k: Lane,
  was: Tracker,
  before: Louver,
  now: Tracker,
  after: Louver,
  scale: Scale,
) -> Bool {
  now.watches(k, after, scale) and block_of(k, was, before, now, after, scale).keeps_rules(scale)
}

spec fn are_pending_or_done(
  due: Mask,
  was: Tracker,
  before: [Louver],
  now: Tracker,
  after: [Louver],
  scale: Scale,
) -> Bool {
  after.size == before.size and after.size <= lanes and every k in 0..after.size {
    if has(due, k) {
      is_pending(k, was, now, scale) and identical(after[k], before[k])
    } else {
      is_done(k, was, before[k], now, after[k], scale)
    }
  }
}

// A louver keeps the rules by doing nothing, in any block that its Standby lets it sleep through.
proof fn sleepers_are_done(due: Mask, was: Tracker, now: Tracker, louvers: [Louver], scale: Scale) {
  require louvers.size <= lanes,
    identical(now.waker.standbys, was.waker.standbys),
    identical(now.counted, now.counter)
  require every k in 0..louvers.size {
    was.watches(k, louvers[k], scale) and now.has_tracked(was, k, has(due, k), scale)
  }

  claim are_pending_or_done(due, was, louvers, now, louvers, scale)

  prove every k in 0..louvers.size {
    has(due, k) or is_done(k, was, louvers[k], now, louvers[k], scale)
  }
}

proof fn one_more_is_done(
  woken: Lane,
  due: Mask,
  was: Tracker,
  before: [Louver],
  asleep: Tracker,
  sleepers: [Louver],
  now: Tracker,
  after: [Louver],
  scale: Scale,
) {
  require are_pending_or_done(due, was, before, asleep, sleepers, scale)
  require woken < after.size,
    after.size == sleepers.size,
    has(due, woken),
    has(now.motors, woken),
    was.watches(woken, before[woken], scale)
  require now.has_woken(asleep, woken, sleepers[woken], after[woken], scale),
    now.differs_only_at(woken, asleep)
  require every k in 0..after.size { k == woken or identical(after[k], sleepers[k]) }
  claim every k in 0..after.size {
    if has(due, k) and k != woken {
      is_pending(k, was, now, scale) and identical(after[k], before[k])
    } else {
      is_done(k, was, before[k], now, after[k], scale)
    }
  } by {
    if k == woken {
      is_done_awake(k, was, asleep, now, before[k], after[k], scale)
    } else {
      is_undisturbed(k, woken, was, asleep, now, before[k], after[k], scale)
    }
  }
}

proof fn is_done_awake(
  k: Lane,
  was: Tracker,
  asleep: Tracker,
  now: Tracker,
  before: Louver,
  after: Louver,
  scale: Scale,
) {
  require was.watches(k, before, scale), is_pending(k, was, asleep, scale), has(now.motors, k)
  require now.has_woken(asleep, k, before, after, scale), now.differs_only_at(k, asleep)
  claim is_done(k, was, before, now, after, scale)

  prove identical(now.report(k, scale), asleep.report(k, scale))
  prove identical(
    block_of(k, was, before, now, after, scale).step().was,
    before.state().plus(asleep.counter.waiting(k), asleep.waker.blocks[k] - 1),
  )
}

proof fn is_undisturbed(
  k: Lane,
  woken: Lane,
  was: Tracker,
  asleep: Tracker,
  now: Tracker,
  before: Louver,
  after: Louver,
  scale: Scale,
) {
  require k != woken, now.differs_only_at(woken, asleep)
  claim is_pending(k, was, now, scale) == is_pending(k, was, asleep, scale)
  claim is_done(k, was, before, now, after, scale) == is_done(k, was, before, asleep, after, scale)

  prove now.counter.waiting(k) == asleep.counter.waiting(k)
  prove identical(
    block_of(k, was, before, now, after, scale),
    block_of(k, was, before, asleep, after, scale),
  )
}
