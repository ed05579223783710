import ./fixtures { burn, control, fertilize, row, thin, treated }

test "a study recovers with its slowest treatment" {
  years = Years { first: 2030, last: 2032 }
  expect end_of_protection(row("a"), years, [thin, fertilize, burn], none) == 2042
  expect end_of_protection(row("a"), years, [], none) == 2032
}

test "a study may ask for longer protection than its recovery, and never gets shorter" {
  years = Years { first: 2030, last: 2032 }
  expect end_of_protection(row("a"), years, [burn], 2038) == 2038
  expect end_of_protection(row("a"), years, [burn], each(1, 2031, 2036, 2037)) == 2037
  expect end_of_protection(row("a"), years, [], 2031) == 2032
}

test "longer protection doesn't make a treatment act for longer" {
  fire = Booking { ..treated(1, burn, 2030, 2031), protected_until: 2050 }
  expect clash(row("aaa"), fire, control(2, 2036, 2040))
  expect not clash(row("aaa"), fire, control(2, 2037, 2040))
}

test "a treatment spoils its neighbor until the last year of its recovery" {
  fire = treated(1, burn, 2030, 2031)
  expect clash(row("aaaa"), fire, control(2, 2036, 2040))
  expect not clash(row("aaaa"), fire, control(2, 2037, 2040))
  expect not clash(row("aaaa"), fire, control(3, 2030, 2031))
}

test "a plot is protected from its study's first year to the end of its recovery" {
  thinned = treated(1, thin, 2030, 2031)
  expect clash(row("aaa"), thinned, treated(2, burn, 2033, 2033))
  expect not clash(row("aaa"), thinned, treated(2, burn, 2034, 2034))
  expect clash(row("aaa"), thinned, treated(2, burn, 2025, 2025))
  expect not clash(row("aaa"), thinned, treated(2, burn, 2024, 2024))
}

test "runoff doesn't spoil a plot uphill" {
  expect clash(row("aaa"), treated(1, fertilize, 2030, 2030), control(2, 2030, 2030))
  expect not clash(row("aaa"), treated(1, fertilize, 2030, 2030), control(0, 2030, 2030))
}

test "comparison plots clash only by being the same plot at the same time" {
  expect clash(row("aa"), control(0, 2030, 2035), control(0, 2035, 2036))
  expect not clash(row("aa"), control(0, 2030, 2035), control(0, 2036, 2036))
  expect not clash(row("aa"), control(0, 2030, 2035), control(1, 2030, 2035))
}

test "recovery may run past the last year that a study can name" {
  expect clash(row("a"), treated(0, fertilize, 9998, 9998), control(0, 9999, 9999))
}

test "only an earlier treatment of the plot itself disturbs it, however long before" {
  kept = Booking { ..control(1, 2030, 2031), needs_undisturbed: true }
  expect clash(row("aaa"), kept, treated(1, thin, 1, 1))
  expect clash(row("aaa"), treated(1, thin, 1, 1), kept)
  expect not clash(row("aaa"), kept, treated(0, burn, 2000, 2001))
  expect not clash(row("aaa"), kept, control(1, 2000, 2029))
  expect not clash(row("aaa"), kept, treated(1, thin, 2032, 2032))
}
