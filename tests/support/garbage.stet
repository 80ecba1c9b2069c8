// Makes up readings that no motor would give.

import random

// A spell of readings that no motor made: steady levels, a tone on the current, and noise.
pub data Spell {
  current: F64 = 0.0,
  voltage: F64 = 0.0,
  tone: F64 = 0.0,
  pitch: F64 = 0.0,
  noise: F64 = 0.0,
}

pub fn any_spell(edit rng: random.Rng) -> Spell {
  if rng.chance(0.4) { return Spell {} }
  Spell {
    current: any_level(edit rng),
    voltage: any_level(edit rng),
    tone: any_level(edit rng),
    pitch: 1.3 * rng.float(),
    noise: any_level(edit rng) * rng.float(),
  }
}

// Every order of magnitude is as likely, up to a little more than a converter can read.
fn any_level(edit rng: random.Rng) -> F64 {
  if rng.chance(0.2) { return 0.0 }
  (if rng.chance(0.5) { 1.0 } else { -1.0 }) * F64(2.0).pow(4.0 + 12.0 * rng.float())
}

// The current and the voltage that it reads as, at sample number `at`.
pub fn Spell.sample(self, at: Int, edit rng: random.Rng) -> (i16, i16) {
  current = @current + @tone * (@pitch * F64(at)).sin()
  (reading(current, @noise, edit rng), reading(@voltage, @noise, edit rng))
}

fn reading(level: F64, noise: F64, edit rng: random.Rng) -> i16 {
  i16((level + noise * (rng.float() - 0.5)).to_int_clamped(-32_768, 32_767))
}
