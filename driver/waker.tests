// Says whether the next block wakes lane 3, whose motor has moved by `ripples` with no back-EMF.
fn Waker.wakes(edit self, ripples: F64 = 0.0, settled: Mask = 0) -> Bool {
  has(@check([ripples; lanes], Paces {}, settled, 2.0), 3)
}

fn waker_for(standby: Standby) -> Waker {
  var waker = Waker.new()
  waker.set(3, standby)
  waker
}

test "a louver sleeps through as many blocks as it asked to, and never too many to count" {
  set_time_limit(120s)
  (asked, allowed) = each((0, 0), (5, 5), (1 << 53, longest_sleep))
  var waker = waker_for(Standby { most_blocks: asked }), slept = 0
  while not waker.wakes() { slept += 1 }
  expect slept == allowed
}

test "a driven louver is woken once it has gone too far, in its own direction" {
  drive = each(Drive.opening, :closing)
  var waker = waker_for(Standby { drive, most_ripples: 10 })
  expect not waker.wakes(F64(10 * drive.sign)) and not waker.wakes(F64(-11 * drive.sign))
  expect waker.wakes(F64(11 * drive.sign))
}

test "a louver is woken to cut the power, allowing for its coast" {
  aim = Aim { remaining: 10, coast: Coast { reach: 32.0, pulse_extra: 3.0 } }
  var waker = waker_for(Standby { drive: :closing, most_ripples: 100, aim })
  expect not waker.wakes(-6.0) and waker.wakes(-7.0)
}

test "only a louver that awaits rest is woken by it" {
  awaits_rest = each(true, false)
  var waker = waker_for(Standby { awaits_rest })
  expect not waker.wakes(settled: ~only(3))
  expect waker.wakes(settled: only(3)) == awaits_rest
}
