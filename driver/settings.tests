fn refusal(settings: Settings) -> Text? {
  _ = Scale.new(settings) catch e { return e.name }
  none
}

test refusal {
  Settings {}                                      => none
  Settings { sample_rate: 5280.0 }                 => none
  Settings { sample_rate: 5279.0 }                 => "sample_rate"
  Settings { sample_rate: 1e-8, free_speed: 1e-9 } => "sample_rate"
  Settings { ohms: F64.nan() }                     => "ohms"
  Settings { free_speed: -660.0 }                  => "free_speed"
  Settings { open_degrees: F64.infinity() }        => "open_degrees"
  Settings { supply_volts: 48.0 }                  => "volts_per_count"
  Settings { amps_per_count: 0.1 }                 => "amps_per_count"
  Settings { ripple_amps: 0.0 }                    => "ripple_amps"
  Settings { coast: -1.0 }                         => "coast"
  Settings { stall_time: 0s }                      => "stall_time"
  Settings { silence_time: 50ms }                  => "silence_time"
  Settings { travel: 0 }                           => "travel"
  Settings { stop_play: Int.max_value() }          => "stop_play"
  Settings { end_window: 4 }                       => "end_window"
  Settings { stop_play: 28 }                       => none
  Settings { stop_play: 29 }                       => "end_window"
  Settings { end_window: 899 }                     => none
  Settings { end_window: 900 }                     => "end_window"
}

test "a stalled motor's sums are one of each signal, and the travel is the open angle" {
  scale = Scale.new(Settings {})
  expect (32.0 * 3000.0 * scale.amps_per_sum).is_near(1.0, 1e-9)
  expect (32.0 * 24_000.0 * scale.volts_per_sum).is_near(1.0, 1e-9)
  expect scale.degrees(1800) == 90.0 and scale.ripples(45.0) == 900.0
}

fn drift_allowed(settings: Settings) -> Int { Scale.new(settings).most_drift }

test drift_allowed {
  Settings {}                  => 26
  Settings { end_window: 200 } => 26
  Settings { travel: 18_000 }  => 56
  Settings { travel: 300 }     => 16
}
