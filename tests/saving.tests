// Louvers that are saved, and started again from all that was saved or from just an angle.

import json
import louvers { Angle, Bank, Inching, Obstruction, Refusal, Saved, Settings }
import ../simulator { Physics }
import ./support/site { site_at }

const halfway = Angle { degrees: 45.0, uncertainty: 0.2 }

test "a restarted louver backs away from an obstruction, and doesn't visit the stop behind it" {
  var site = site_at(10.0)
  site.rig.motors[0].obstruct(100.0)
  for _ in 0..10 { expect site.send_to(0.0) == :obstructed }
  site.restart()
  site.reaches(20.0)
  expect site.count().reference == 1800
}

test "a louver is only saved at rest" {
  var site = site_at(45.0)
  expect site.bank.save(0) == Saved { travel: 1800, travel_error: 0, angle: halfway }
  site.bank.move_to(0, 80.0)
  expect site.bank.save(0) fails Refusal.not_at_rest

  site.run(50)
  site.bank.stop(0)
  while site.rig.motors[0].speed != 0.0 {
    expect site.bank.save(0) fails Refusal.not_at_rest
    site.run(1)
  }

  site.restart()
  expect site.error() <= 2.0
}

test "a louver with no position is saved with just its travel" {
  saved = Saved { travel: 1850, travel_error: 3 }
  expect Bank.restore(Settings {}, [saved]).save(0) == saved
}

test "a louver that has coasted far past its end is saved with no position" {
  var site = site_at(89.0, Physics { travel: 1e9 })
  site.is_checking = false  // Its shaft is broken.
  site.bank.move_to(0, 90.0)
  while site.count().position < 1850 { site.run(1) }
  site.bank.stop(0)
  site.settle()
  site.run(3)
  expect site.count().position > 1860
  site.bank = Bank.restore(Settings {}, [site.bank.save(0)])
  expect site.bank.angle(0) is none and site.bank.travel(0) == 1800
}

test "an obstruction that the louver can't have met is refused" {
  (angle, gap, least_gap) = each(
    (none, 50, 50),
    (some(halfway), 0, 0),
    (some(halfway), -5, -5),
    (some(halfway), 50, 0),
    (some(halfway), 50, 51),
    (some(halfway), 1861, 50),
    (some(halfway), Int.max_value(), 50),
  )

  (bare, met) = (Saved { travel: 1800, angle }, Obstruction { gap, least_gap })
  saved = each(Saved { ..bare, toward_closed: met }, Saved { ..bare, toward_open: met })
  expect Bank.restore(Settings {}, [saved]) fails Refusal.impossible_obstruction
}

test "a resistance that no winding has is refused" {
  saved = Saved { travel: 1800, resistance: each(0.49, 1.51, F64.nan()) }
  expect Bank.restore(Settings {}, [saved]) fails Refusal.resistance_out_of_range
}

test "each louver of a long row keeps its own values" {
  row = List.filled_by(20, n => Saved { travel: 1790 + n, resistance: 0.8 + F64(n) / 50.0 })
  bank = Bank.restore(Settings {}, row)
  expect List.filled_by(20, motor => bank.save(motor)) == row
}

test "any values are refused, or give a louver that another restart doesn't change" (saved: Saved) {
  likely = Saved { ..saved, travel: 1710 + saved.travel.floor_mod(181), resistance: 1.0 }
  bank = Bank.restore(Settings {}, [each(saved, likely)]) catch _ { return }
  expect Bank.restore(Settings {}, [bank.save(0)]).save(0) == bank.save(0)
}

test "whatever its travel, a louver reads back from text exactly as it was saved" (
  extra: u8,
  place: u16,
  doubt: u16,
) {
  settings = Settings { travel_tolerance: 0.1, open_degrees: each(90.0, 117.3) }
  angle = Angle { degrees: 90.0 * F64(place) / 65_535.0, uncertainty: F64(doubt) / 1000.0 }
  met = Obstruction { gap: 1 + place % 1600, least_gap: 1 }
  given = Saved { travel: 1700 + Int(extra), angle, toward_open: met, blocked_end: :open }
  saved = Bank.restore(settings, [given]).save(0)
  expect saved == Saved { ..given, angle: saved.angle } and saved.angle is not none
  expect Bank.restore(settings, [json.decode<Saved>(json.encode(saved))]).save(0) == saved
}

fn resumed(saved: Angle, settings: Settings = Settings {}) -> Angle {
  Bank.resume(settings, [saved]).angle(0) else panic("it was given a position")
}

fn uncertainty_after(degrees: F64, uncertainty: F64) -> Text {
  resumed(Angle { degrees, uncertainty }).uncertainty.to_fixed(2)
}

test uncertainty_after {
  45.0, 1.0   => "1.00"
  45.0, 1.001 => "1.05"
  45.0, 1.02  => "1.05"
  45.0, 1.3   => "1.30"
  45.0, 0.0   => "0.20"
  45.0, -0.0  => "0.20"
  1.35, 1.0   => "1.00"
  45.02, 1.0  => "1.05"
  44.98, 1.04 => "1.10"
}

test "an uncertainty that's negative, however slightly, or isn't a number of ripples is refused" {
  uncertainty = each(-0.01, -1e-300, 1e300, F64.infinity(), F64.nan())
  expect Bank.resume(Settings {}, [
    Angle { degrees: 45.0, uncertainty },
  ]) fails Refusal.angle_out_of_range
}

test "a resumed angle covers all that the saved one did, and another restart doesn't change it" (
  place: u16,
  doubt: u16,
) {
  settings = each(Settings {}, Settings { travel: 2999, open_degrees: 117.3 })
  saved = Angle { degrees: 90.0 * F64(place) / 65_535.0, uncertainty: 0.2 + F64(doubt) / 1000.0 }
  angle = resumed(saved, settings)
  spare = angle.uncertainty - saved.uncertainty - (angle.degrees - saved.degrees).abs()
  expect angle.uncertainty >= saved.uncertainty and -1e-9 <= spare <= 0.05 + 1e-9
  expect resumed(angle, settings) == angle
}

test "a louver that was frozen shut, and told to open all night, can be resumed" {
  set_time_limit(120s)
  var site = site_at(0.0)
  site.rig.motors[0].obstruct(5.0)
  for _ in 0..400 {
    site.bank.move_to(0, 90.0)
    site.settle()
    saved = site.bank.angle(0) else panic("an obstruction keeps the position")
    expect resumed(saved) == saved
  }
}

test "an angle is resumed if the louver could be within its uncertainty of it" (
  place: u16,
  error: i16,
) {
  // A louver may halt a ripple beyond either stop.
  truth = each(-1, 1801, Int(place) % 1801)
  saved = Angle { degrees: F64(truth + error) / 20.0, uncertainty: F64(Int(error).abs()) / 20.0 }

  expect resumed(saved).degrees.is_near(saved.degrees, 1e-9)
}

test "a saved angle comes back as it was, unless it's impossible" {
  saved = Angle { degrees: 22.5, uncertainty: 1.0 }
  expect Bank.resume(Settings {}, [saved]).angle(0) == saved
  impossible = each(
    Angle { degrees: 94.0, uncertainty: 1.0 },
    Angle { degrees: F64.nan(), uncertainty: 1.0 },
    Angle { degrees: 5.0, uncertainty: -1.0 },
  )

  expect Bank.resume(Settings {}, [impossible]) fails Refusal.angle_out_of_range
}

test "a louver that was saved before taps were counted has had none" {
  text = `{"travel": 1800, "travel_error": 0, "angle": {"degrees": 45, "uncertainty": 0.2}}`
  expect Bank.restore(Settings {}, [json.decode<Saved>(text)]).save(0).inching == Inching {}
}

test "saved taps are refused if they've added more uncertainty than there is" {
  angle = Angle { degrees: 45.0, uncertainty: 1.0 }
  saved = Saved { travel: 1800, angle, inching: Inching { taps: 3, doubt: 21 } }
  expect Bank.restore(Settings {}, [saved]) fails Refusal.impossible_inching
}

test "saved taps are kept with an angle, and dropped without one" {
  tapped = Saved { travel: 1800, inching: Inching { taps: 9, doubt: 20 } }
  expect Bank.restore(Settings {}, [tapped]).save(0).inching == Inching { taps: 0, doubt: 0 }

  placed = Saved { ..tapped, angle: Angle { degrees: 45.0, uncertainty: 1.0 } }
  expect Bank.restore(Settings {}, [placed]).save(0).inching == Inching { taps: 9, doubt: 20 }
}
