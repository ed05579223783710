import ./conditions { Conditions }
import ./fixtures { burn, control, fertilize, proposal, row, thin, treated }
import ./studies { Years }

fn plots_of(decision: Decision) -> List<Int>? {
  :granted(grant) = decision.verdict else return none
  grant.study.bookings.map(booking => Int(booking.plot))
}

fn in_year(year: Int, wanted: Proposal) -> Proposal {
  Proposal { ..wanted, years: Years { first: year, last: year } }
}

test "priority decides who gets scarce ground, and then the order of arrival" {
  low = Proposal { ..proposal([thin]), name: "low", priority: 2 }
  first = Proposal { ..proposal([thin]), name: "z" }
  second = Proposal { ..proposal([thin]), name: "a" }
  decisions = allocate(row("aa"), [], [low, first, second])
  expect decisions.map(decision => decision.proposal) == [first, second, low]
  expect decisions.map(decision => plots_of(decision) is not none) == [true, false, false]
}

test "a refused proposal holds nothing" {
  decisions = allocate(row("aaaaa"), [], [proposal([thin], sets: 3), proposal([thin], sets: 2)])
  expect plots_of(decisions[0]) is none
  expect plots_of(decisions[1]) == [0, 2, 1, 3]
}

test "a grant keeps its treatment away from an experiment, and its plots out of one's reach" {
  birds = Study { name: "birds", bookings: [control(0, 2020, 2040)] }
  expect plots_of(allocate(row("aaaa"), [birds], [proposal([burn])])[0]) == [3, 1]

  runoff = Study { name: "runoff", bookings: [treated(0, fertilize, 2020, 2020)] }
  expect plots_of(allocate(row("aaaaa"), [runoff], [proposal([thin])])[0]) == [3, 4]
}

test "ground is granted again only after its recovery" {
  decisions =
    allocate(row("aa"), [], [2030, 2032, 2033].map(year => in_year(year, proposal([thin]))))
  expect decisions.map(decision => plots_of(decision) is not none) == [true, false, true]
}

test "a treatment is refused if its effect would last into a later study" {
  later = Study { name: "later", bookings: [control(2, 2040, 2041)] }
  expect plots_of(allocate(row("aab"), [later], [proposal([fertilize])])[0]) is none
  expect plots_of(allocate(row("aab"), [later], [in_year(2029, proposal([fertilize]))])[0])
    == [1, 0]
}

test "an empty forest grants nothing" {
  expect allocate(row(""), [], []).is_empty()
  expect plots_of(allocate(row(""), [], [proposal([thin])])[0]) is none
}

test "disturbed ground is treated first, and then used for comparison" {
  expect plots_of(allocate(row("aaAaa"), [], [proposal([burn])])[0]) == [2, 0]
  expect plots_of(allocate(row("AaaBbbB"), [], [proposal([burn])])[0]) is some(plots)
    and plots.sorted() == [3, 6]
}

test "a preference for disturbed ground never costs a proposal its grant" {
  expect plots_of(allocate(row("aAa"), [], [proposal([burn])])[0]) == [0, 2]
}

test "a plot counts as disturbed once an earlier study has treated it" {
  past = Study { name: "past", bookings: [control(2, 2000, 2001), treated(3, thin, 2000, 2001)] }
  expect plots_of(allocate(row("aaaaa"), [past], [proposal([thin])])[0]) == [3, 2]

  future = Study { name: "future", bookings: [treated(3, thin, 2050, 2051)] }
  expect plots_of(allocate(row("aaaaa"), [future], [proposal([thin])])[0]) == [0, 1]
}

test "the limit doesn't cut short the search for less undisturbed ground" {
  // The disturbed plot can't be burned, but finding that out takes a step back.
  wanted = [proposal([burn])]
  expect allocate(row("aAa"), [], wanted)[0].verdict is :granted(Grant { is_best: true, .. })
  expect allocate(row("aAa"), [], wanted, 0)[0].verdict is :granted(Grant { is_best: true, .. })
}

// The grant for sets of three plots side by side.
fn close_grant(letters: Str, sets: Int) -> Grant {
  conditions = Conditions { set_within_m: 140 }
  wanted = Proposal { ..proposal([thin], sets), controls_per_set: 2, conditions }
  :granted(grant) = allocate(row(letters), [], [wanted], 100_000)[0].verdict else panic("it fits")
  grant
}

test "every close set finds disturbed ground, past many places that have just a little" {
  expect close_grant("Aaa".repeat(15) + "aAAA".repeat(6), 6).undisturbed
    == Cost { treated: 0, in_all: 0 }
}

test "disturbed plots that are too far from a close set leave no doubt about its grant" {
  grant = close_grant("aaAaa".repeat(12), 2)
  expect grant.undisturbed == (Cost { treated: 0, in_all: 4 }) and grant.is_best
}
