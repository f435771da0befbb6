import ./terms { Cut, EarlierCurfew, Shutdown, Step }

const first_night = Night { opens: 0, curfew: 400, ends: 1440 }
const second_night = Night { opens: 1440, curfew: 1840, ends: 2880 }

fn imposed(breach: Minute, step: Step) -> Sanction { Sanction { step, warned: 0, breach } }

fn earlier(lasts: Lasts) -> Step { :earlier_curfew(EarlierCurfew { minutes: 30, lasts }) }

test "cuts add up, and each lasts as long as the permit says" {
  sanctions = [
    imposed(10, :notice),
    imposed(20, :cut(Cut { decibels: 3, lasts: :night })),
    imposed(30, :cut(Cut { decibels: 1.5, lasts: :festival })),
  ]

  expect on_night(first_night, sanctions) == Restrictions { cut: 4.5, curfew: 400 }
  expect on_night(second_night, sanctions) == Restrictions { cut: 1.5, curfew: 1840 }
}

test "earlier curfews add up" {
  sanctions = [imposed(10, earlier(:night)), imposed(20, earlier(:festival))]
  expect on_night(first_night, sanctions).curfew == 340
  expect on_night(second_night, sanctions).curfew == 1810
}

test "a curfew is never moved into the past, or later by a breach after it" {
  expect on_night(first_night, [imposed(390, earlier(:night))]).curfew == 391
  expect on_night(first_night, [imposed(450, earlier(:night))]).curfew == 400
}

test "a shutdown stops the stage at once" {
  for_tonight = [imposed(100, :shutdown(Shutdown { lasts: :night }))]
  expect on_night(first_night, for_tonight).curfew == 101
  expect on_night(second_night, for_tonight).curfew == 1840

  for_good = [imposed(100, :shutdown(Shutdown { lasts: :festival }))]
  expect on_night(second_night, for_good).curfew == second_night.opens
}

test "a night's penalty lasts if it was earned in the opening minute, but not just before" {
  cut: Step = :cut(Cut { decibels: 3, lasts: :night })
  expect on_night(second_night, [imposed(1440, cut)]).cut == 3.0
  expect on_night(second_night, [imposed(1439, cut)]).cut == 0.0
}
