import ./fixtures { burn, fertilize, proposal, row, thin, treated }

fn fire(plot: Size) -> Booking { treated(plot, burn, 2030, 2030) }
fn unburned(plot: Size) -> Booking { Booking { ..fire(plot), treatment: none } }

test "candidates are on accepted ground that has enough plots for a set" {
  wanted = Proposal { ..proposal([burn]), soils: ["a", "b"] }
  expect wanted.candidates(row("abcca")) == [fire(0), unburned(0), fire(4), unburned(4)]
  expect Proposal { ..wanted, trees: ["pine"] }.candidates(row("aa")).is_empty()
  expect Proposal { ..wanted, drainages: ["poor"] }.candidates(row("aa")).is_empty()
}

test "only plots with the same treatment may reach each other" {
  forest = row("aaaa")
  wanted = proposal([thin, burn, fertilize])
  expect not wanted.interfere(forest, fire(0), fire(1))
  expect wanted.interfere(forest, fire(0), fire(0))
  expect wanted.interfere(forest, unburned(0), fire(1))
  expect wanted.interfere(forest, fire(0), treated(1, thin, 2030, 2030))
  expect not wanted.interfere(forest, unburned(0), treated(1, fertilize, 2030, 2030))
}

test "the check accepts full sets, and rejects each kind of fault" {
  forest = row("abcab")
  wanted = proposal([burn], sets: 2)
  good = [fire(0), unburned(3), fire(1), unburned(4)]
  expect wanted.is_filled_by(forest, good)

  expect not wanted.is_filled_by(forest, good[..2])
  expect not wanted.is_filled_by(forest, good[..3])
  expect not wanted.is_filled_by(forest, [fire(0), unburned(4), fire(1), unburned(3)])
  expect not wanted.is_filled_by(forest, [fire(0), unburned(3), fire(4), unburned(1)])
  expect not wanted.is_filled_by(forest, [fire(0), unburned(3), fire(0), unburned(3)])
  expect not wanted.is_filled_by(forest, [fire(0), unburned(3), unburned(4), fire(1)])
  expect not Proposal { ..wanted, soils: ["a"] }.is_filled_by(forest, good)
  expect not Proposal { ..wanted, years: Years { first: 2029, last: 2030 } }.is_filled_by(
    forest, good,
  )
  expect not wanted.is_filled_by(forest, good.map(booking => Booking {
    ..booking,
    protected_until: 2030,
  }))
}

// Whether the check accepts these bookings as sets of one burn and one comparison plot.
fn is_accepted(conditions: Conditions, letters: Str, bookings: [Booking]) -> Bool {
  wanted = Proposal { ..proposal([burn], sets: bookings.size / 2), conditions }
  wanted.is_filled_by(row(letters), bookings)
}

test "the check rejects a plot that's too small" {
  expect is_accepted(Conditions { min_area_m2: 10_000 }, "aaa", [fire(0), unburned(2)])
  expect not is_accepted(Conditions { min_area_m2: 10_001 }, "aaa", [fire(0), unburned(2)])
}

test "the check rejects replicates that reach each other, if they have to be independent" {
  independent = Conditions { independent: true }
  expect is_accepted(independent, "aaaaaa", [fire(0), unburned(4), fire(2), unburned(5)])
  expect not is_accepted(independent, "aaaaaa", [fire(0), unburned(4), fire(1), unburned(5)])
}

test "the check rejects a plot that's marked as disturbed, or wouldn't be kept undisturbed" {
  undisturbed = Conditions { undisturbed: true }
  ordinary = [fire(0), unburned(2)]
  kept = ordinary.map(booking => Booking { ..booking, needs_undisturbed: true })
  expect is_accepted(undisturbed, "aAa", kept)
  expect not is_accepted(undisturbed, each("Aaa", "aaA"), kept)
  expect not is_accepted(undisturbed, "aaa", ordinary)
}

test "the check rejects a set that's too wide, however far apart the sets are" {
  close = Conditions { set_within_m: 140 }
  expect is_accepted(close, "aaaaaaa", [fire(0), unburned(2), fire(6), unburned(4)])
  expect not is_accepted(close, "aaaaaaa", [fire(0), unburned(4), fire(6), unburned(2)])

  // Each comparison plot is close to the burn, but not to the other.
  wanted = Proposal { ..proposal([burn]), controls_per_set: 2, conditions: close }
  expect not wanted.is_filled_by(row("aaaaa"), [fire(2), unburned(0), unburned(4)])
}
