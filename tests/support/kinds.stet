// Settings for the tests that need more than the default ones.

import louvers { Settings }

// Settings that still suit the simulator. Some scale its time, which changes how many blocks a
// start, a pulse, a stall and a wait may take.
pub const kinds = [
  Settings {},
  Settings { travel: 300, open_degrees: 15.0, end_window: 30 },
  Settings { travel: 300, open_degrees: 15.0, coast: 0.0, silence_time: 90ms },
  Settings { travel: 300, sample_rate: 40_000.0, free_speed: 2640.0, stall_time: 20ms },
  Settings { travel: 300, sample_rate: 100.0, free_speed: 6.6, stall_time: 4s, silence_time: 20s },
  Settings { travel: 300, sample_rate: 5.0, free_speed: 0.33, stall_time: 60s, silence_time: 5m },
]

// Settings at the edges of what's allowed, under which garbage makes the largest counts.
pub const odd_kinds = [
  Settings { volts_per_count: 0.24, amps_per_count: 0.03, ripple_amps: 0.03, free_speed: 1250.0 },
  Settings { travel: 1 << 53, coast: 1e17, ripple_amps: 0.001 },
  Settings { travel: 11, stop_play: 0, end_window: 4, free_speed: 1.0 },
]
