// Louvers that are saved, and started again from all that was saved.

import json
import louvers { Angle, Bank, Obstruction, Refusal, Saved, Settings }
import ../simulator { Physics }
import ./support/site { site_at }

const halfway = Angle { degrees: 45.0, uncertainty: 0.2 }

test "a hundred tries with a restart after each end at the same obstruction" {
  set_time_limit(120s)
  (thing, end) = each((2.5, 0.0), (87.5, 90.0))
  var site = site_at(45.0)
  site.rig.motors[0].obstruct(thing * 20.0)
  expect site.send_to(end) == :obstructed and site.degrees().is_near(thing, 0.15)
  first = site.degrees()
  for _ in 1..100 {
    site.restart()
    expect site.send_to(end) == :obstructed and site.degrees().is_near(first, 0.5)
  }

  site.restart()
  saved = site.bank.save(0)
  expect site.bank.measure(0) fails Refusal.obstruction_remembered
  site.run(20)
  expect site.bank.save(0) == saved and site.status() == :idle

  site.rig.motors[0].clear_obstruction()
  site.reaches_stop(end)
  expect site.bank.travel(0) == 1800
  expect site.measure() == :idle and site.is_measured_well()
}

test "a restarted louver backs away from an obstruction, and doesn't visit the stop behind it" {
  var site = site_at(10.0)
  site.rig.motors[0].obstruct(100.0)
  for _ in 0..10 { expect site.send_to(0.0) == :obstructed }
  site.restart()
  site.reaches(20.0)
  expect site.count().reference == 1800
}

test "a louver is only saved at rest" {
  var site = site_at(45.0)
  expect site.bank.save(0) == Saved { travel: 1800, travel_error: 0, angle: halfway }
  site.bank.move_to(0, 80.0)
  expect site.bank.save(0) fails Refusal.not_at_rest

  site.run(50)
  site.bank.stop(0)
  while site.rig.motors[0].speed != 0.0 {
    expect site.bank.save(0) fails Refusal.not_at_rest
    site.run(1)
  }

  site.restart()
  expect site.error() <= 2.0
}

test "a louver with no position is saved with just its travel" {
  saved = Saved { travel: 1850, travel_error: 3 }
  expect Bank.restore(Settings {}, [saved]).save(0) == saved
}

test "a louver that has coasted far past its end is saved with no position" {
  var site = site_at(89.0, Physics { travel: 1e9 })
  site.is_checking = false  // Its shaft is broken.
  site.bank.move_to(0, 90.0)
  while site.count().position < 1850 { site.run(1) }
  site.bank.stop(0)
  site.settle()
  site.run(3)
  expect site.count().position > 1860
  site.bank = Bank.restore(Settings {}, [site.bank.save(0)])
  expect site.bank.angle(0) is none and site.bank.travel(0) == 1800
}

test "an obstruction that the louver can't have met is refused" {
  (angle, gap, least_gap) = each(
    (none, 50, 50),
    (some(halfway), 0, 0),
    (some(halfway), -5, -5),
    (some(halfway), 50, 0),
    (some(halfway), 50, 51),
    (some(halfway), 1861, 50),
    (some(halfway), Int.max_value(), 50),
  )

  (bare, met) = (Saved { travel: 1800, angle }, Obstruction { gap, least_gap })
  saved = each(Saved { ..bare, toward_closed: met }, Saved { ..bare, toward_open: met })
  expect Bank.restore(Settings {}, [saved]) fails Refusal.impossible_obstruction
}

test "a resistance that no winding has is refused" {
  saved = Saved { travel: 1800, resistance: each(0.49, 1.51, F64.nan()) }
  expect Bank.restore(Settings {}, [saved]) fails Refusal.resistance_out_of_range
}

test "each louver of a long row keeps its own values" {
  row = List.filled_by(20, n => Saved { travel: 1790 + n, resistance: 0.8 + F64(n) / 50.0 })
  bank = Bank.restore(Settings {}, row)
  expect List.filled_by(20, motor => bank.save(motor)) == row
}

test "any values are refused, or give a louver that another restart doesn't change" (saved: Saved) {
  likely = Saved { ..saved, travel: 1710 + saved.travel.floor_mod(181), resistance: 1.0 }
  bank = Bank.restore(Settings {}, [each(saved, likely)]) catch _ { return }
  expect Bank.restore(Settings {}, [bank.save(0)]).save(0) == bank.save(0)
}

test "whatever its travel, a louver reads back from text exactly as it was saved" (
  extra: u8,
  place: u16,
  doubt: u16,
) {
  settings = Settings { travel_tolerance: 0.1, open_degrees: each(90.0, 117.3) }
  angle = Angle { degrees: 90.0 * F64(place) / 65_535.0, uncertainty: F64(doubt) / 1000.0 }
  met = Obstruction { gap: 1 + place % 1600, least_gap: 1 }
  given = Saved { travel: 1700 + Int(extra), angle, toward_open: met, blocked_end: :open }
  saved = Bank.restore(settings, [given]).save(0)
  expect saved == Saved { ..given, angle: saved.angle } and saved.angle is not none
  expect Bank.restore(settings, [json.decode<Saved>(json.encode(saved))]).save(0) == saved
}
