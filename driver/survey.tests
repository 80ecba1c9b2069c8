import ./settings { Settings }

// Returns what's made of these counts, each with a ripple of drift, after the first stall.
fn finding(counts: [Int]) -> Text {
  scale = Scale.new(Settings {})
  var survey = Survey.new()
  var found = survey.add(Sweep { count: 5, drift: 500 }, scale)
  for count in counts { found = survey.add(Sweep { count, drift: 1 }, scale) }
  if found is :measured(span) { "{span.travel} ± {span.travel_error}" } else { "{found}" }
}

test finding {
  []                 => "go_on"
  [1710, 1950]       => "go_on"
  [1709]             => "too_short"
  [1800, 1800, 1709] => "too_short"
  [1710, 1710, 1710] => "1710 ± 3"
  [1850, 1851, 1850] => "1850 ± 4"
  [1851, 1851, 1850] => "1851 ± 4"
  [1842, 1850, 1850] => "1847 ± 8"
  [1850, 1841, 1850] => "inconclusive"
  [1892, 1889, 1890] => "1890 ± 5"
  [1891, 1891, 1890] => "inconclusive"
}

test "no sweep may be uncertain by more than a tenth of its count" {
  (doubtful, uncertainty) = (each(0..4), each(180, 181))
  scale = Scale.new(Settings {})
  var survey = Survey.new(), found = Finding.go_on
  for stall in 0..4 {
    sweep = Sweep { count: 1800, uncertainty: if stall == doubtful { uncertainty } else { 0 } }
    found = survey.add(sweep, scale)
  }

  // The way to the first stall isn't a sweep.
  expect (found is :measured(_)) == (uncertainty == 180 or doubtful == 0)
}
