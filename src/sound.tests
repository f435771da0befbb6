fn average_of(levels: [Level]) -> Level { average(levels.sum(level => energy(level)), levels.size) }

test "every level has the energy that acoustics gives it, and more than the level below" {
  for tenths in 0..=2000 {
    level: Level = Decibels.units(tenths)
    expected = F64(10).pow(F64(level) / 10.0) * 1e12
    expect (F64(energy(level)) / expected - 1.0).abs() < 1e-11
    if level > 0 { expect energy(level - 0.1) < energy(level) }
  }
}

test "loud minutes outweigh quiet ones" {
  expect average_of([60, 80]) == 77.1  // The mean of the decibels would be 70.
  expect average_of([90, 0, 0, 0, 0, 0, 0, 0, 0, 0]) == 80.1
  expect average_of([50, 50, 50, 50, 70]) == 63.2
}

test "a steady sound averages to its own level" {
  for tenths in 0..=2000 {
    level: Level = Decibels.units(tenths)
    expect average_of([level; 15]) == level
  }
}

test "the slightest excess shows in the average" { expect average(energy(65) * 60 + 1, 60) == 65.1 }

test "a budget is rounded down to a level" {
  expect loudest_within(energy(65)) == 65.0
  expect loudest_within(energy(65) - 1) == 64.9
  expect loudest_within(energy(65) * 2) == 68.0
  expect loudest_within(energy(200) * 2) == 200.0
  expect loudest_within(energy(0)) == 0.0
  expect loudest_within(energy(0) - 1) is none
}

test split {
  1    => 0.0
  2    => 3.1
  3    => 4.8
  10   => 10.0
  11   => 10.5
  1000 => 30.0
}

test "a split is 10·log10 of the number of sounds, rounded up" {
  for sounds in 1..=10_000 {
    exact = 10.0 * F64(sounds).log10()
    expect exact - 1e-9 <= F64(split(sounds)) < exact + 0.1 - 1e-9
  }
}
