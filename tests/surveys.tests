import ../simulator { Physics }

test "any sound louver is measured well, and then keeps in line" (seed: u16) {
  set_time_limit(120s)
  settings = Settings { travel_tolerance: if seed % 2 == 0 { 0.05 } else { 0.25 } }
  measured = measure_any(seed, 0.0, settings, 10)
  expect measured.status == :idle and measured.broken_rule is none
  expect measured.day.broken_rule is none
}

test "a long stall's creep isn't taken for travel" {
  measured = measure_any(each(0..6), 0.0, Settings { stall_time: 400ms }, 0)
  expect measured.status == :idle and measured.broken_rule is none
}

test "any worn louver is measured well, or ends in a fault" (seed: u16) {
  set_time_limit(120s)
  expect measure_any(seed, F64(1 + seed % 2) / 2.0, Settings {}, 0).broken_rule is none
}

// Their sweeps agree, on travels that are from 7 to 116 ripples out.
test "worn motors that miscount every sweep alike aren't trusted" {
  measured = measure_any(each(4513, 9052, 9668, 14_695), 1.0, Settings {}, 0)
  expect measured.status == :unmeasured and measured.broken_rule is none
}

test "badly worn motors with a travel of 1850 are measured well, or end in a fault" {
  motor =
    Motor.new(Physics { travel: 1850.0, wear: 1.0 }, 900.0, each(270, 477, 663, 1022, 1263, 1692))
  var rig = Rig.new([motor]), bank = Bank.new(Settings {}, 1)
  expect measure(edit bank, edit rig, Settings {}).broken_rule is none
}
