fn window_of(limit: Level, length: Length, levels: [Level?]) -> Window {
  var window = Window.new(limit, length)
  for level in levels { window.push(level.map(known => sound.energy(known))) }
  window
}

test "one loud minute can put a quiet average over, until it rolls out" {
  expect window_of(65, 3, [40, 40, 70]).is_over()
  expect window_of(65, 3, [70, 40, 40]).average() == 65.3
  expect not window_of(65, 3, [70, 40, 40, 40]).is_over()
}

test "right on the limit isn't over it" {
  expect not window_of(65, 3, [65, 65, 65]).is_over()
  expect window_of(65, 3, [65, 65, 65.1]).is_over()
}

test "missing minutes don't water the average down" {
  window = window_of(65, 5, [66, none, none, none, 66])
  expect window.is_over() and window.average() == 66.0 and window.measured() == 2
}

test "with nothing measured there is no average" {
  expect window_of(65, 2, [90, none, none]).average() is none
}

test "the latest minutes can be judged by themselves" {
  window = window_of(65, 4, [80, 60, none, 64])
  expect not window.is_over_in_last(3)
  expect window.is_over_in_last(4) and window.is_over_in_last(99)
}

test "a day of the loudest sound leaves no trace once it has rolled out" {
  window = window_of(0, 1440, List<Level?>.filled(1440, 200) + List<Level?>.filled(1440, 0))
  expect not window.is_over() and window.average() == 0.0
}

test "the average that's shown is above the limit exactly in an excess" (
  limit: Level,
  levels: List<Level?>,
) {
  window = window_of(limit, 4, levels)
  expect window.is_over() == (window.average() is some(level) and level > limit)
}

fn loudest(window: Window, applies: [Bool]) -> Level? {
  sound.loudest_within(try window.allowance(applies))
}

test "quiet minutes earn headroom, which the coming minutes share" {
  window = window_of(65, 15, [55; 15])
  expect loudest(window, [true]) == 76.3
  expect loudest(window, [true; 5]) == 69.4
  expect loudest(window, [true; 15]) == 65.0
}

test "missing minutes earn no headroom" {
  expect loudest(window_of(65, 15, [none; 15]), [true]) == 65.0
}

test "the allowance holds in every coming minute, and not just once a loud one has rolled out" {
  window = window_of(65, 3, [40, 69, 40])
  expect loudest(window, [true; 3]) == 61.8
}

test "after a bad excess, not even silence will do" {
  expect window_of(65, 3, [80; 3]).allowance([true]) is some(most) and most <= 0
}

test "a limit that isn't in force allows anything" {
  expect window_of(65, 3, [80; 3]).allowance([false, false]) is none
}

test "neither headroom nor an excess lasts until the limit's hours begin again" {
  expect loudest(window_of(65, 15, [55; 15]), [true, false, true]) == 65.0
  expect loudest(window_of(65, 15, [80; 15]), [false, true]) == 65.0
}
