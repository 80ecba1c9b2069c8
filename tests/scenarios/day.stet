// Takes louvers through a day of following the sun.

import random
import ../support/motors { any_physics, random_physics }
import ../support/site { Site, site_at }
import ../support/units { steps }

// `visits` is the most times that any louver came to an end stop, counting the night.
// `worst_degrees` is the furthest that any move truly ended from its angle.
pub data Day { visits: Int = 0, worst_degrees: F64 = 0.0 }

// A random motor opens or closes by 80°, in even steps of 0.25° to 4°.
pub fn even_day(seed: Int, wear: F64, pause: Size = 0) -> Day {
  var rng = random.new(seed)
  (first, last) = if rng.chance(0.5) { (0.0, 80.0) } else { (90.0, 10.0) }
  angles = steps(first, last, 0.25 * F64(16.0).pow(rng.float()))
  follow_from(first, angles, wear, pause, edit rng)
}

// A random motor takes uneven steps, from tiny to small, and now and then turns back.
pub fn uneven_day(seed: Int, wear: F64, moves: Size) -> Day {
  var rng = random.new(seed), angles = List<F64>()
  first = 90.0 * rng.float()
  largest = 0.1 * F64(30.0).pow(rng.float())
  var angle = first, direction = 1.0
  for _ in 0..moves {
    step = largest * rng.float()
    if rng.chance(0.02) { direction = -direction }
    if not (0.0 < angle + direction * step < 90.0) { direction = -direction }
    angle += direction * step
    angles.push(angle)
  }

  follow_from(first, angles, wear, 0, edit rng)
}

// A motor that takes 6 to 10 ms, with a friction of at least 0.5 A, opens or closes by 80° in even
// steps of 0.25° to 4°.
pub fn quick_day(seed: Int) -> Day {
  var rng = random.new(seed), physics = any_physics(0.006, 0.010, edit rng)
  while physics.friction_amps < 0.5 { physics = any_physics(0.006, 0.010, edit rng) }
  (first, last) = if rng.chance(0.5) { (5.0, 85.0) } else { (85.0, 5.0) }
  var site = site_at(first, physics, seed)
  follow(edit site, steps(first, last, 0.25 * F64(16.0).pow(rng.float())))
}

fn follow_from(degrees: F64, angles: [F64], wear: F64, pause: Size, edit rng: random.Rng) -> Day {
  physics = random_physics(wear, edit rng)
  var site = site_at(degrees, physics, rng.below(1 << 32))
  follow(edit site, angles, pause)
}

// Moves every louver to each angle in turn, waits for `pause` blocks at each, and then closes it.
pub fn follow(edit site: Site, angles: [F64], pause: Size = 0) -> Day {
  var day = Day {}
  at_dawn = copy site.stops_met
  for angle in angles + [0.0] {
    step_to(edit site, angle)
    for motor in 0..site.bank.size() {
      day.visits = max(day.visits, site.stops_met[motor] - at_dawn[motor])
      day.worst_degrees = max(day.worst_degrees, (site.true_degrees(motor) - angle).abs())
    }

    if angle > 0.0 { site.repeat_block(pause) }
  }

  day
}

// Sends every louver to an angle, and fails unless they all arrive. It doesn't wait for them to
// settle, since a controller may give its next command at once.
pub fn step_to(edit site: Site, degrees: F64) {
  for motor in 0..site.bank.size() { site.bank.move_to(motor, degrees) }
  site.finish()
  is_end = degrees == 0.0 or degrees == site.settings.open_degrees
  for motor in 0..site.bank.size() {
    site.check(site.has_arrived(degrees, motor), "it didn't reach {degrees}°", motor)
    if is_end {
      site.check(site.is_seated_at(degrees, motor), "it isn't at its stop", motor)
      site.check(site.angle(motor).degrees.is_near(degrees, 0.1), "its count isn't reset", motor)
    }
  }
}
