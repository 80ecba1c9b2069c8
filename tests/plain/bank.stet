// The driver at its plainest, which runs every step for one louver at a time. The real one has to
// give exactly these answers, so change a rule here first.

import louvers { Angle, Count, Drive, Refusal, Saved, Settings, block_size }
import /driver/ledger { Ledger, Span }
import /driver/settings { Scale }
import ./filter { Filter }
import ./louver { Louver, Status }

data Channel { louver: Louver, filter: Filter = Filter.new(), band_center: F64 = 0.0 }

pub type PlainBank { settings: Settings, scale: Scale, channels: List<Channel>, blocks: Int = 0 }

pub fn PlainBank.resume(settings: Settings, saved: [Angle?]) -> PlainBank {
  nominal = Saved { travel: settings.travel, travel_error: 0 }
  PlainBank.restore(settings, saved.map(angle => Saved { ..nominal, angle }))
}

pub fn PlainBank.restore(settings: Settings, saved: [Saved]) -> PlainBank {
  scale = Scale.new(settings)
  channels = saved.map(one => {
    span = Span { ..scale.nominal, travel: one.travel, travel_error: one.travel_error }
    Channel { louver: Louver.new(span, ledger_of(one, span, scale), one, scale) }
  })

  PlainBank { settings, scale, channels }
}

fn ledger_of(saved: Saved, span: Span, scale: Scale) -> Ledger {
  angle = saved.angle else return Ledger.unknown()
  position = ripples_in(angle.degrees, span, scale)
  shift = (scale.degrees(position, span) - angle.degrees).abs()
  degrees = angle.uncertainty + if shift > 1e-9 { shift } else { 0.0 }
  var uncertainty = max(ripples_in(degrees, span, scale), span.at_stop + span.travel_error)
  while scale.degrees(uncertainty, span) < degrees { uncertainty += 1 }
  Ledger.known(position, uncertainty, [saved.toward_closed, saved.toward_open], saved.inching)
}

fn ripples_in(degrees: F64, span: Span, scale: Scale) -> Int {
  scale.ripples(degrees, span).round().to_int() else panic("the tests' angles are finite")
}

pub fn PlainBank.update(edit self, currents: [i16], voltages: [i16]) {
  motors = @channels.size
  @blocks += 1
  for motor in 0..motors {
    var own_currents = [i16(0); block_size], own_voltages = [i16(0); block_size]
    for at in 0..block_size {
      own_currents[at] = currents[at * motors + motor]
      own_voltages[at] = voltages[at * motors + motor]
    }

    has_turn = @has_turn(motor)
    edit one = @channels[motor]
    reading = one.filter.run(@scale.levels, one.band_center, own_currents, own_voltages)
    one.louver.update(reading, has_turn, @scale)
    one.band_center = one.louver.band_center(@scale)
  }
}

// A lot starts every 50 ms, rounded up to whole blocks, unless the limit covers the whole bank.
fn PlainBank.has_turn(self, motor: Size) -> Bool {
  limit = @settings.most_starts else return true
  if limit >= @channels.size { return true }
  var gap = 1
  while F64(1000 * gap * block_size) < 50.0 * @settings.sample_rate { gap += 1 }
  round = gap * @channels.size.ceil_div(limit)
  @blocks % round == gap * (motor / limit + 1) % round
}

pub fn PlainBank.drive(self, motor: Size) -> Drive { @channels[motor].louver.drive() }

pub fn PlainBank.status(self, motor: Size) -> Status { @channels[motor].louver.status }

pub fn PlainBank.travel(self, motor: Size) -> Size { @channels[motor].louver.span.travel }

pub fn PlainBank.count(self, motor: Size) -> Count? {
  ledger = @channels[motor].louver.ledger
  if ledger.standing is not :known { return none }
  Count {
    position: ledger.position(),
    reference: ledger.reference,
    observed: ledger.observed,
    inferred: ledger.inferred,
    uncertainty: ledger.uncertainty,
  }
}

pub fn PlainBank.move_to(edit self, motor: Size, degrees: F64) fails Refusal {
  if not (0.0 <= degrees <= @scale.open_degrees) { fail :angle_out_of_range }
  if @count(motor) is none { fail :position_unknown }
  edit louver = @channels[motor].louver
  louver.move_to(ripples_in(degrees, louver.span, @scale))
}

pub fn PlainBank.home(edit self, motor: Size) { @channels[motor].louver.home() }

pub fn PlainBank.measure(edit self, motor: Size) fails Refusal {
  edit louver = @channels[motor].louver
  if louver.ledger.obstructions.any(met => met is not none) { fail :obstruction_remembered }
  louver.measure()
}

pub fn PlainBank.forget(edit self, motor: Size) { @channels[motor].louver.forget() }

pub fn PlainBank.stop(edit self, motor: Size) { @channels[motor].louver.stop(@scale) }
