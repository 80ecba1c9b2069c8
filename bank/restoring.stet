// Builds a Bank from saved values, and refuses those that make no sense.

part of louvers

fn bank_of(scale: Scale, take louvers: List<Louver>, resistances: [Resistance]) -> Bank {
  proved require resistances.size == louvers.size
  proved require every one in louvers {
    one.is_safe_with(Standby {}, scale) and scale.allows(one.span)
  }

  claim identical(result.scale, scale) and identical(result.louvers, old louvers)
  claim every motor in 0..result.louvers.size {
    result.books(motor) == result.louvers[motor].ledger.books()
  }

  Bank {
    scale,
    rota: Rota.new(louvers.size, scale.lot_size, scale.lot_blocks),
    filters: Filters.new(louvers.size, scale.levels),
    trackers: List.filled_by(
      louvers.size.ceil_div(lanes),
      row => Tracker.new(resistances[row * lanes..]),
    ),
    louvers,
  }
}

fn louver_of(saved: Saved, scale: Scale) -> Louver {
  span = scale.span_with(saved.travel, saved.travel_error) else fail Refusal.travel_out_of_range
  Louver.new(span, ledger_of(saved, span, scale), scale, saved.blocked_end)
}

fn resistance_of(saved: Saved) -> Resistance {
  Resistance.of(saved.resistance) else fail Refusal.resistance_out_of_range
}

fn ledger_of(saved: Saved, span: Span, scale: Scale) -> Ledger {
  claim if succeeds and saved.angle is some(angle) {
    result.standing is :known
      and scale.degrees(result.uncertainty, span) >= angle.uncertainty >= 0.0
  }

  obstructions = [saved.toward_closed, saved.toward_open]
  angle = saved.angle else {
    if obstructions != [none, none] { fail Refusal.impossible_obstruction }
    return Ledger.unknown()
  }

  if not angle.uncertainty >= 0.0 { fail Refusal.angle_out_of_range }

  position =
    scale.ripples(angle.degrees, span).round().to_int() else fail Refusal.angle_out_of_range

  // An angle that's between two ripples has just been moved, so its uncertainty has to cover that.
  shift = (scale.degrees(position, span) - angle.degrees).abs()
  degrees = if shift > float_noise { angle.uncertainty + shift } else { angle.uncertainty }
  uncertainty = scale.uncertainty_covering(degrees, span) else fail Refusal.angle_out_of_range
  if saved.inching.doubt > uncertainty { fail Refusal.impossible_inching }
  ledger = Ledger.known(position, uncertainty, obstructions, saved.inching)
  if not ledger.is_within_reach(position, span) { fail Refusal.angle_out_of_range }
  if not ledger.has_possible_obstructions(span) { fail Refusal.impossible_obstruction }
  ledger
}

// In degrees. An angle such as 1.35 is on a ripple, though its float may not quite be.
const float_noise = 1e-9
