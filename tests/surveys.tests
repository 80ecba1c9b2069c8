import louvers { Settings, Status }
import random
import ../simulator { Motor, Physics }
import ./scenarios/measuring { any_unmeasured, end_day, measure_or_fault }
import ./support/site { new_site }

fn measure_any(seed: Int, wear: F64, settings: Settings = Settings {}) -> Status {
  var rng = random.new(seed), site = any_unmeasured(wear, settings, seed, edit rng)
  measure_or_fault(edit site)
}

test "any sound louver is measured well, and then keeps in line" (seed: u16) {
  set_time_limit(120s)
  settings = Settings { travel_tolerance: if seed % 2 == 0 { 0.05 } else { 0.25 } }
  var rng = random.new(seed), site = any_unmeasured(0.0, settings, seed, edit rng)
  expect measure_or_fault(edit site) == :idle
  expect end_day(edit site, 10, edit rng) succeeds
}

test "a long stall's creep isn't taken for travel" {
  expect measure_any(each(0..6), 0.0, Settings { stall_time: 400ms }) == :idle
}

test "any worn louver is measured well, or ends in a fault" (seed: u16) {
  set_time_limit(120s)
  expect measure_any(seed, F64(1 + seed % 2) / 2.0) succeeds
}

// Their sweeps agree, on travels that are from 7 to 116 ripples out.
test "worn motors that miscount every sweep alike aren't trusted" {
  expect measure_any(each(4513, 9052, 9668, 14_695), 1.0) == :unmeasured
}

test "badly worn motors with a travel of 1850 are measured well, or end in a fault" {
  seed = each(270, 477, 663, 1022, 1263, 1692)
  var site = new_site([Motor.new(Physics { travel: 1850.0, wear: 1.0 }, 900.0, seed)])
  expect measure_or_fault(edit site) succeeds
}
