import ./terms { Shutdown }

const shutdown: Step = :shutdown(Shutdown { lasts: :night })

// A stage with five minutes to respond, and these warnings.
fn warned_at(minutes: [Minute]) -> Standing {
  var standing = Standing.new([:notice, shutdown], 5)
  for minute in minutes { standing.warn(Stamp { minute }) }
  standing
}

// Returns the minutes in which a stage that breaches all the time is sanctioned.
fn sanctioned_at(warnings: [Minute]) -> List<Minute> {
  var standing = warned_at(warnings)
  for minute in 0..100 { standing.breach(minute) }
  standing.sanctions.map(sanction => sanction.breach)
}

test "a stage that was never warned never escalates" {
  expect sanctioned_at([]).is_empty()
  expect warned_at([]).prospect() == :warning
}

test "one warning brings one step, as soon as the time to respond is up" {
  expect sanctioned_at([10]) == [15]
}

test "repeating a warning neither buys time nor stores up a second step" {
  expect sanctioned_at([10, 10, 13, 15]) == [15]
}

test "a new warning starts a new time to respond, in whatever order they're noted" {
  expect sanctioned_at([40, 10, 16]) == [15, 21, 45]
}

test "the steps go in order, and the last one repeats" {
  var standing = warned_at([0, 10, 20])
  standing.breach(5)
  expect standing.prospect() == :sanction(Threat { step: shutdown, warned: 10, deadline: 15 })

  standing.breach(15)
  standing.breach(25)
  expect standing.sanctions.map(sanction => sanction.step) == [:notice, shutdown, shutdown]
}

test "a warning partway through a minute still gets the whole time to respond" {
  (response_minutes, ms) = (each(0, 5), each(1, 30_000, 59_999))
  var standing = Standing.new([:notice], u32(response_minutes))
  standing.warn(Stamp { minute: 10, ms })
  for minute in 0..100 { standing.breach(minute) }
  expect standing.sanctions
    == [Sanction { step: :notice, warned: 10, breach: 11 + response_minutes }]
}

test "of two warnings in one minute the earlier counts, in whatever order they're noted" {
  var standing = warned_at([])
  for ms in each([0, 30_000], [30_000, 0]) { standing.warn(Stamp { minute: 10, ms }) }
  expect standing.prospect() == :sanction(Threat { step: :notice, warned: 10, deadline: 15 })
}

test "a sanction uses up a warning from later in its own minute" {
  var standing = warned_at([10])
  standing.warn(Stamp { minute: 15, ms: 59_999 })
  standing.breach(15)
  expect standing.prospect() == :warning
}
