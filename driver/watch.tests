import ./settings { Settings }

// Returns the first alarm and its block, when each block is held or free as `is_held_at` says.
fn first_alarm(is_held_at: fn(Int) -> Bool) -> (Alarm, Int)? {
  scale = Scale.new(Settings {})
  var watch = Watch.new()
  for block in 1..1000 {
    amps = if is_held_at(block) { 1.0 } else { 0.1 }
    signals = Signals { volts: [1.0; lanes], amps: [amps; lanes] }
    watch.check(signals, [1.0 - amps; lanes], 1, 0, scale)
    if watch.alarm(0, scale) is some(raised) { return (raised, block) }
  }

  none
}

test "a stall takes 50 ms, and a glitch only delays it" {
  expect first_alarm(_ => true) == (Alarm.stall, 16)
  expect first_alarm(block => block != 10) == (Alarm.stall, 18)
}

test "a motor that's never heard is stopped after 500 ms, even if it keeps looking half stalled" {
  expect first_alarm(_ => false) == (Alarm.silence, 157)
  expect first_alarm(block => block < 5 or block % 2 == 0) == (Alarm.silence, 157)
}
