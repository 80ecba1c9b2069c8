fn refusal(settings: Settings) -> Text? {
  _ = Scale.new(settings) catch e { return e.name }
  none
}

test refusal {
  Settings {}                                      => none
  Settings { sample_rate: 5280.0 }                 => none
  Settings { sample_rate: 5279.0 }                 => "sample_rate"
  Settings { sample_rate: 1e-8, free_speed: 1e-9 } => "sample_rate"
  Settings { ohms: F64.nan() }                     => "ohms"
  Settings { free_speed: -660.0 }                  => "free_speed"
  Settings { open_degrees: F64.infinity() }        => "open_degrees"
  Settings { supply_volts: 48.0 }                  => "volts_per_count"
  Settings { amps_per_count: 0.1 }                 => "amps_per_count"
  Settings { ripple_amps: 0.0 }                    => "ripple_amps"
  Settings { coast: -1.0 }                         => "coast"
  Settings { stall_time: 0s }                      => "stall_time"
  Settings { silence_time: 50ms }                  => "silence_time"
  Settings { travel: 0 }                           => "travel"
  Settings { travel_tolerance: 0.25 }              => none
  Settings { travel_tolerance: 0.26 }              => "travel_tolerance"
  Settings { travel_tolerance: -0.01 }             => "travel_tolerance"
  Settings { travel_tolerance: F64.nan() }         => "travel_tolerance"
  Settings { stop_play: Int.max_value() }          => "stop_play"
  Settings { end_window: 4 }                       => "end_window"
  Settings { stop_play: 28 }                       => none
  Settings { stop_play: 29 }                       => "end_window"
  Settings { end_window: 899 }                     => none
  Settings { end_window: 900 }                     => "end_window"
  Settings { most_starts: 1 }                      => none
  Settings { most_starts: Int.max_value() }        => none
  Settings { most_starts: 0 }                      => "most_starts"
  Settings { most_starts: -1 }                     => "most_starts"
}

test "a stalled motor's sums are one of each signal, and the travel is the open angle" {
  scale = Scale.new(Settings {})
  expect (32.0 * 3000.0 * scale.amps_per_sum).is_near(1.0, 1e-9)
  expect (32.0 * 24_000.0 * scale.volts_per_sum).is_near(1.0, 1e-9)
  expect scale.degrees(1800, scale.nominal) == 90.0 and scale.ripples(45.0, scale.nominal) == 900.0
}

fn lot_blocks(sample_rate: F64) -> Int {
  Scale.new(Settings { sample_rate, free_speed: 0.1 }).lot_blocks
}

test lot_blocks {
  10_000.0          => 16
  5.0               => 1
  640.0             => 1
  641.0             => 2
  6400.0            => 10
  6400.000000000001 => 11
  48_000.0          => 75
}

fn drift_allowed(settings: Settings) -> Int {
  scale = Scale.new(settings)
  scale.most_drift(scale.nominal, settings.travel)
}

test drift_allowed {
  Settings {}                  => 26
  Settings { end_window: 200 } => 26
  Settings { travel: 18_000 }  => 56
  Settings { travel: 300 }     => 16
}

fn own_drift_allowed(travel: Int, travel_error: Int, distance: Int) -> Int {
  scale = Scale.new(Settings {})
  scale.most_drift(scale.span_with(travel, travel_error) else panic("it's allowed"), distance)
}

test own_drift_allowed {
  1710, 0, 900   => 24
  1800, 6, 0     => 26
  1800, 6, -900  => 23
  1800, 6, 1800  => 20
  1800, 60, 1800 => 16
}

fn allowed_travels(settings: Settings) -> (Int, Int) {
  scale = Scale.new(settings)
  (scale.shortest_travel, scale.longest_travel)
}

test allowed_travels {
  Settings {}                                       => (1710, 1890)
  Settings { travel_tolerance: 0.0 }                => (1800, 1800)
  Settings { travel_tolerance: 0.15 }               => (1530, 2070)
  Settings { travel: 1819 }                         => (1729, 1909)
  Settings { travel: 200, travel_tolerance: 0.145 } => (171, 229)
  Settings { end_window: 880 }                      => (1761, 1890)
}

type Permille = Int where 0 <= it <= 250

test "a tolerance takes in its edges, and no more" (permille: Permille, extra: u16) {
  travel = 200 + each(Int(extra), 200 * Int(extra))
  leeway = travel * permille / 1000
  settings = Settings { travel, travel_tolerance: F64(permille) / 1000.0 }
  expect allowed_travels(settings) == (travel - leeway, travel + leeway)
}
