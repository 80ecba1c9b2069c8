// Angles that were saved before a restart.

import louvers { Angle, Bank, Refusal, Settings }
import ./support/site { site_at }

fn resumed(saved: Angle, settings: Settings = Settings {}) -> Angle {
  Bank.resume(settings, [saved]).angle(0) else panic("it was given a position")
}

fn uncertainty_after(degrees: F64, uncertainty: F64) -> Text {
  resumed(Angle { degrees, uncertainty }).uncertainty.to_fixed(2)
}

test uncertainty_after {
  45.0, 1.0   => "1.00"
  45.0, 1.001 => "1.05"
  45.0, 1.02  => "1.05"
  45.0, 1.3   => "1.30"
  45.0, 0.0   => "0.20"
  45.0, -0.0  => "0.20"
  1.35, 1.0   => "1.00"
  45.02, 1.0  => "1.05"
  44.98, 1.04 => "1.10"
}

test "an uncertainty that's negative, however slightly, or isn't a number of ripples is refused" {
  uncertainty = each(-0.01, -1e-300, 1e300, F64.infinity(), F64.nan())
  expect Bank.resume(Settings {}, [
    Angle { degrees: 45.0, uncertainty },
  ]) fails Refusal.angle_out_of_range
}

test "a resumed angle covers all that the saved one did, and another restart doesn't change it" (
  place: u16,
  doubt: u16,
) {
  settings = each(Settings {}, Settings { travel: 2999, open_degrees: 117.3 })
  saved = Angle { degrees: 90.0 * F64(place) / 65_535.0, uncertainty: 0.2 + F64(doubt) / 1000.0 }
  angle = resumed(saved, settings)
  spare = angle.uncertainty - saved.uncertainty - (angle.degrees - saved.degrees).abs()
  expect angle.uncertainty >= saved.uncertainty and -1e-9 <= spare <= 0.05 + 1e-9
  expect resumed(angle, settings) == angle
}

test "a louver that was frozen shut, and told to open all night, can be resumed" {
  set_time_limit(120s)
  var site = site_at(0.0)
  site.rig.motors[0].obstruct(5.0)
  for _ in 0..400 {
    site.bank.move_to(0, 90.0)
    site.settle()
    saved = site.bank.angle(0) else panic("an obstruction keeps the position")
    expect resumed(saved) == saved
  }
}

test "an angle is resumed if the louver could be within its uncertainty of it" (
  place: u16,
  error: i16,
) {
  // A louver may halt a ripple beyond either stop.
  truth = each(-1, 1801, Int(place) % 1801)
  saved = Angle { degrees: F64(truth + error) / 20.0, uncertainty: F64(Int(error).abs()) / 20.0 }

  expect resumed(saved).degrees.is_near(saved.degrees, 1e-9)
}
