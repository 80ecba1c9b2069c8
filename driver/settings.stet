// What the caller says about its hardware, and the same in the units that the driver works in.

import ./bridge { block_size }
import ./estimate { BlockSeconds }
import ./filter { Levels }
import ./ledger { Span }
import ./model { BlockRipples, Timing }
import ./rota { Positive }

// Describes one kind of motor and louver. Distances are in ripples.
pub data Settings {
  // Samples a second, for each motor. A ripple at `free_speed` has to last at least 8 samples.
  sample_rate: F64 = 10_000.0,
  // What one count of a sample stands for. The supply, and the current of a stalled motor, each
  // have to read from 100 to 24,000 counts, which leaves room for a cold winding.
  volts_per_count: F64 = 0.001,
  amps_per_count: F64 = 0.001,
  supply_volts: F64 = 24.0,
  // The winding's resistance, to within 30%.
  ohms: F64 = 8.0,
  // Ripples a second, to within 12%, at which the back-EMF would equal `supply_volts`.
  free_speed: F64 = 660.0,
  // The ripple's amplitude at working speed. It has to be at least one count.
  ripple_amps: F64 = 0.02,
  // From the closed stop, which is 0 degrees, to the open one. Each louver starts with this nominal
  // travel, until it's measured or given its own.
  travel: Int = 1800,
  // How far a louver's own travel may be from that, as a share of it, from 0 to 0.25.
  travel_tolerance: F64 = 0.05,
  open_degrees: F64 = 90.0,
  // A first guess at how far the motor would coast from `free_speed`. The driver learns the rest.
  coast: F64 = 32.0,
  // How far from its nominal place the louver may come to a halt at a stop.
  stop_play: Int = 1,
  // A stall that's further than this from an end is always an obstruction. It has to be more than
  // 3 and than 2 * `stop_play` + 2, and less than half of `travel`.
  end_window: Int = 60,
  // How long a motor has to be held to count as stalled. It has to outlast the inrush.
  stall_time: Duration = 50ms,
  // How long a motor may be driven without a ripple. It has to be longer than `stall_time`.
  silence_time: Duration = 500ms,
  // The most motors of a bank that may be switched on less than 50 ms apart, or none for no limit.
  // It has to be at least 1.
  most_starts: Int? = none,
}

pub data BadSetting { name: Text }

BadSetting is Shown {
  fn text(self) -> Text { "the setting {@name} is out of range" }
}

// What counting whole ripples can be out by, besides the doubt that's been tallied: a ripple that's
// overdue, the rotor's angle at the reference, and doubt that hasn't yet come to a whole ripple.
const counting_slack = 3

// Angles are worked out in floats, which count exactly up to this.
const most_ripples = 1 << 53

// Every move has to end truly within this many degrees of its angle.
const alignment = 1.5

// The ripples of that which go on ending a move near its target, and on rounding.
const landing_slack = 4

// However coarse the ripples are, this much drift is allowed between visits to a stop. With less,
// the way back from one visit could call for the next.
const least_drift = 12

// How long a command waits for its louver to be still. A motor that then doesn't turn takes
// `silence_time` more to notice, and by default the two come to less than 5 seconds.
const wait_seconds = 4.0

// Starts that are less than 50 ms apart are together. This is exact as a float, where 0.05 isn't.
const lots_a_second = 20.0

pub data Scale {
  // What each louver starts with, and the range that its own travel has to be in.
  nominal: Span,
  shortest_travel: Size,
  longest_travel: Size,
  stop_play: Size,
  levels: Levels,
  open_degrees: F64,
  block_seconds: BlockSeconds,
  // The ripples in a block at the free speed.
  free_ripples: BlockRipples,
  coast: F64,
  stall_seconds: F64,
  silence_seconds: F64,
  wait_blocks: Size,
  // The motors that may start together, and the blocks by which other starts have to be apart.
  lot_size: Positive,
  lot_blocks: Positive,
  // These turn a block's sums into Signals.
  volts_per_sum: F64,
  amps_per_sum: F64,
} where open_degrees.is_finite() and open_degrees > 0.0

pub fn Scale.new(settings: Settings) -> Scale {
  claim if succeeds {
    is_as_set(result.nominal, settings) and result.allows(result.nominal)
  }

  claim if succeeds { result.shortest_travel > 2 * settings.end_window }
  claim if succeeds { result.limits_starts_as(settings) }

  for (name, value) in [
    ("sample_rate", settings.sample_rate),
    ("volts_per_count", settings.volts_per_count),
    ("amps_per_count", settings.amps_per_count),
    ("supply_volts", settings.supply_volts),
    ("ohms", settings.ohms),
    ("free_speed", settings.free_speed),
    ("open_degrees", settings.open_degrees),
  ] {
    check(name, value.is_finite() and value > 0.0)
  }

  top_speed = settings.free_speed / settings.sample_rate
  supply = settings.supply_volts / settings.volts_per_count
  stall = settings.supply_volts / settings.ohms / settings.amps_per_count
  ripple = settings.ripple_amps / settings.amps_per_count
  block_seconds = F64(block_size) / settings.sample_rate
  check("sample_rate", top_speed <= 1.0 / 8.0 and BlockSeconds.of(block_seconds) is not none)
  check("volts_per_count", 100.0 <= supply <= 24_000.0)
  check("amps_per_count", 100.0 <= stall <= 24_000.0)
  check("ripple_amps", 1.0 <= ripple < stall)
  check("coast", settings.coast.is_finite() and settings.coast >= 0.0)
  check("stall_time", settings.stall_time > 0s)
  check("silence_time", settings.silence_time > settings.stall_time)
  check("travel_tolerance", 0.0 <= settings.travel_tolerance <= 0.25)
  most_starts = settings.most_starts else Size.largest()
  check("most_starts", most_starts >= 1)

  nominal = span_of(settings)
  leeway = ripples_within(settings.travel_tolerance, nominal.travel)
  blocks_a_lot = settings.sample_rate / (lots_a_second * F64(block_size))
  Scale {
    nominal,
    shortest_travel: max(nominal.travel - leeway, 2 * nominal.window + 1),
    longest_travel: min(nominal.travel + leeway, most_ripples),
    stop_play: settings.stop_play,
    levels: Levels.new(ripple, top_speed),
    open_degrees: settings.open_degrees,
    block_seconds,
    free_ripples: top_speed * F64(block_size),
    coast: settings.coast,
    stall_seconds: settings.stall_time.float_seconds(),
    silence_seconds: settings.silence_time.float_seconds(),
    wait_blocks: (wait_seconds / block_seconds).to_int_clamped(0, 1 << 53),
    lot_size: min(most_starts, Size.largest()),
    lot_blocks: blocks_a_lot.ceil().to_int_clamped(1, 1 << 53),
    volts_per_sum: 1.0 / (supply * F64(block_size)),
    amps_per_sum: 1.0 / (stall * F64(block_size)),
  }
}

pub spec fn is_as_set(span: Span, settings: Settings) -> Bool {
  span.travel == settings.travel and span.window == settings.end_window
}

// A limit that's more than any Bank's size is as good as none.
pub spec fn Scale.limits_starts_as(self, settings: Settings) -> Bool {
  @lot_size == min(settings.most_starts else Size.largest(), Size.largest())
}

fn span_of(settings: Settings) -> Span {
  claim if succeeds { is_as_set(result, settings) }

  // Wherever two halts at the stops are within their play, the second is near enough to the first.
  claim if succeeds { 2 * settings.stop_play < result.at_stop < result.window }

  check("travel", 0 < settings.travel <= most_ripples)
  check("stop_play", 0 <= settings.stop_play < settings.travel)

  // The reference may be taken at one edge of the play, and the next halt come at the other.
  at_stop = settings.stop_play + max(counting_slack, settings.stop_play + 2)
  check("end_window", at_stop < settings.end_window <= (settings.travel - 1) / 2)
  Span { travel: settings.travel, at_stop, window: settings.end_window }
}

// The most ripples that are within this share of a travel. The product alone can fall just short of
// a whole number, as 0.145 * 200 does, and would then leave out the edge.
fn ripples_within(share: F64, travel: Size) -> Size {
  nearest = (share * F64(travel)).round().to_int(0, travel) else panic("the share is from 0 to 1")
  if F64(nearest) / F64(travel) <= share { nearest } else { nearest - 1 }
}

fn check(name: Str, is_valid: Bool) {
  if not is_valid { fail BadSetting { name } }
}

pub inline fn Scale.timing(self) -> Timing {
  Timing { free_ripples: @free_ripples, block_seconds: @block_seconds }
}

// Says that a louver's travel is in range, and that it judges its stops as the settings say.
pub spec fn Scale.allows(self, span: Span) -> Bool {
  @shortest_travel <= span.travel <= @longest_travel
    and span.window == @nominal.window
    and span.at_stop == @nominal.at_stop
}

// The span of a louver with its own travel, or none if that isn't allowed.
pub fn Scale.span_with(self, travel: Int, travel_error: Int) -> Span? {
  if not (@shortest_travel <= travel <= @longest_travel and 0 <= travel_error <= travel) {
    return none
  }

  Span { ..@nominal, travel, travel_error }
}

// With more drift than this, a louver visits a stop before it goes to an angle that's `distance`
// from its reference. It has to stay in line, though the travel's error grows with that distance,
// and close enough that it will know a stop when it meets one.
pub fn Scale.most_drift(self, span: Span, distance: Int) -> Int {
  allowed = (alignment * F64(span.travel) / @open_degrees).to_int_clamped(0, span.window)
  stretch = F64(span.travel_error) * F64(distance).abs() / F64(span.travel)
  max(
    allowed - landing_slack - stretch.round().to_int_clamped(0, allowed),
    span.at_stop + least_drift,
  )
}

pub fn Scale.degrees(self, ripples: Int, span: Span) -> F64 {
  F64(ripples) / F64(span.travel) * @open_degrees
}

// Fewer ripples never read as more degrees.
pub proof fn Scale.degrees_keep_order(self, few: Int, many: Int, span: Span) {
  claim if 0 <= few <= many <= Int.max_value() { @degrees(few, span) <= @degrees(many, span) }
}

pub fn Scale.ripples(self, degrees: F64, span: Span) -> F64 {
  degrees / @open_degrees * F64(span.travel)
}

// The fewest ripples that read as at least `degrees`, and are no more certain than an end stop. A
// `ceil` would add a ripple to some of the driver's own readings, each time that they were saved.
pub fn Scale.uncertainty_covering(self, degrees: F64, span: Span) -> Size? {
  claim if result is some(ripples) {
    @degrees(ripples, span) >= degrees and ripples >= span.at_stop + span.travel_error
  }

  nearest = try @ripples(degrees, span).round().to_int(0, most_ripples)
  for ripples in max(nearest, span.least_uncertainty())..=most_ripples {
    if @degrees(ripples, span) >= degrees { return ripples }
  }

  none
}
