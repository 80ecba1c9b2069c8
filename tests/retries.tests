// Controllers that keep sending a louver against the same obstruction.

import ./site { site_at }

test "a thousand tries end at the same obstruction, and the stop is found once it's cleared" {
  set_time_limit(120s)
  (thing, end) = each((2.5, 0.0), (87.5, 90.0), (20.0, 0.0))
  is_homing = each(false, true)
  var site = site_at(45.0)
  site.rig.motors[0].obstruct(thing * 20.0)
  expect site.send_to(end) == :obstructed and site.degrees().is_near(thing, 0.15)
  first = site.degrees()
  for _ in 1..1000 {
    if is_homing { site.bank.home(0) } else { site.bank.move_to(0, end) }
    while site.bank.status(0) is :moving {
      site.run(1)
      expect site.true_degrees().is_near(thing, 0.1)
    }

    expect site.bank.status(0) == :obstructed and site.count().reference == 900
    expect site.degrees().is_near(first, 0.5)
  }

  site.rig.motors[0].clear_obstruction()
  site.reaches_stop(end)
  site.reaches(45.0)
}
