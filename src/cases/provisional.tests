// Grants and refusals that are decided after an undecided proposal.

import plots { ProposalEntry, Request, decide }
import server/scenarios
import ../main { expect_report }
import ../summary
import ./parts {
  asking, burn_and_thin, request_on, row, row_too_short_for_three_burns, small_plot, three_burns,
  treating, watching, years,
}

// "fire" fits, but a search with no work to spare can't tell, and "gaps" takes a plot that it
// needs.
fn fire_and_gaps() -> Request {
  map = row(["clay", "clay", "loam", "clay", "loam", "loam"])
  request_on(map, burn_and_thin, [asking("fire", "burn", sets: 2), asking("gaps", "thin")])
}

test "a grant that's decided after an undecided proposal is provisional" with scenarios {
  expected = """
    PROVISIONAL gaps, 2027-2029, protected until the end of 2031
      set 1 (clay, oak, dry): thin P1; compare with P2
      treats 1 undisturbed plot
      waits on fire
    UNDECIDED fire: the search reached its limit, so it holds no plots
      a higher search limit might find more that's in its way
    0 granted, 1 provisional, 1 not granted
    """

  expect_report(fire_and_gaps(), expected, "--search-limit 0", exit_code: 3)
}

test "a higher limit may refuse a provisional grant" {
  report = decide(fire_and_gaps())
  expect report.grants.map(grant => (grant.study, grant.waits_on)) == [("fire", [])]
  expect report.refusals.map(refusal => (refusal.study, refusal.reason)) == [("gaps", :blocked)]
}

test "a grant waits on each undecided proposal that came before it, whatever their years"
    with scenarios {
  var asked = fire_and_gaps()
  fire = asked.proposals[0]
  gaps = asked.proposals[1]
  asked.proposals = [
    ProposalEntry { ..gaps, name: "late gaps", priority: 4, years: years(2050, 2051) },
    ProposalEntry { ..fire, name: "early fire", priority: 3, years: years(2015, 2016) },
    ProposalEntry { ..gaps, name: "first gaps", priority: 1, years: years(2070, 2071) },
    fire,
    gaps,
  ]

  expected = """
    GRANTED first gaps, 2070-2071, protected until the end of 2073
      set 1 (clay, oak, dry): thin P1; compare with P2
      treats 1 undisturbed plot
    PROVISIONAL gaps, 2027-2029, protected until the end of 2031
      set 1 (clay, oak, dry): thin P1; compare with P2
      treats 1 undisturbed plot
      waits on fire
    PROVISIONAL late gaps, 2050-2051, protected until the end of 2053
      set 1 (clay, oak, dry): thin P1; compare with P2
      treats only ground that's already disturbed
      waits on fire and early fire
    UNDECIDED fire: the search reached its limit, so it holds no plots
      a higher search limit might find more that's in its way
    UNDECIDED early fire: the search reached its limit, so it holds no plots
      a higher search limit might find more that's in its way
    1 granted, 2 provisional, 2 not granted
    """

  expect_report(asked, expected, "--search-limit 0", exit_code: 3)
}

test "a provisional grant holds its ground like any other" {
  request = row_too_short_for_three_burns([
    three_burns("first"),
    asking("second", "thin", sets: 3),
    asking("third", "thin"),
  ])

  report = decide(request, 0)
  expect report.grants.map(grant => (grant.study, grant.waits_on)) == [("second", ["first"])]
  expect report.refusals.map(refusal => refusal.reason) == [:undecided, :blocked]
  expect report.refusals[1].would_fit_without == ["second"]
}

test "a provisional grant keeps its plots undisturbed too" {
  request = row_too_short_for_three_burns([
    three_burns("first"),
    ProposalEntry { ..asking("second", "thin", sets: 3), undisturbed: true },
    asking("third", "thin", 2000),
  ])

  report = decide(request, 0)
  expect report.grants.map(grant => (grant.study, grant.waits_on)) == [("second", ["first"])]
  expect report.refusals[1].would_fit_without == ["second"]
}

test "a refusal that's certain but unexplained leaves later grants firm" {
  var request = row_too_short_for_three_burns([three_burns("new"), asking("next", "thin")])
  request.experiments = [watching("owls", ["P1"])]
  report = decide(request, 0)
  expect report.refusals.map(refusal => refusal.reason) == [:unexplained]
  expect report.grants.map(grant => grant.waits_on) == [[]]
}

const provisional_report: Str = embed "../golden/provisional.json"

test "--json has what a grant waits on, and ends with the warnings" with scenarios {
  var asked = fire_and_gaps()
  asked.proposals[1].drainages = ["dry", "wet"]
  asked.experiments = [
    treating("old burn", years(1990, 1991), "burn", "P2", controls: ["P3", "P5", "P1"]),
  ]

  expect_report(asked, provisional_report.trim_end(), "--json --search-limit 0", exit_code: 3)
}

fn thinning(name: Str, trees: Str, priority: Int, first: Int = 2027) -> ProposalEntry {
  ProposalEntry { ..asking(name, "thin", first), trees: [trees], priority }
}

// "fire" is second in priority, and is undecided at limit 0. Far from its oaks, the pines and the
// ashes each have room for one set.
fn beside_an_undecided_fire(others: [ProposalEntry]) -> Request {
  var asked = fire_and_gaps()
  asked.plots.extend([
    small_plot("R1", 0, 1000, trees: "pine", disturbed: true),
    small_plot("R2", 300, 1000, trees: "pine"),
    small_plot("S1", 0, 2000, trees: "ash", disturbed: true),
    small_plot("S2", 300, 2000, trees: "ash"),
  ])

  asked.proposals = [
    ProposalEntry { ..asked.proposals[0], priority: 2, trees: ["oak"] },
    thinning("ash gaps", "ash", 4),
    thinning("ash seedlings", "ash", 5, 2028),
    ProposalEntry { ..thinning("wide ash", "ash", 6), sets: 2 },
  ]

  asked.proposals.extend(others)
  asked
}

test "a refusal after a provisional grant is provisional, whoever blocks it" with scenarios {
  asked = beside_an_undecided_fire([
    thinning("pine gaps", "pine", 1),
    thinning("pine seedlings", "pine", 3, 2028),
    thinning("pine litter", "pine", 7, 2029),
  ])

  expected = """
    GRANTED pine gaps, 2027-2029, protected until the end of 2031
      set 1 (loam, pine, dry): thin R1; compare with R2
      treats only ground that's already disturbed
    PROVISIONAL ash gaps, 2027-2029, protected until the end of 2031
      set 1 (loam, ash, dry): thin S1; compare with S2
      treats only ground that's already disturbed
      waits on fire
    UNDECIDED fire: the search reached its limit, so it holds no plots
      a higher search limit might find more that's in its way
    REFUSED pine seedlings: other studies are in the way
      blocked by pine gaps at R1, R2
      would fit without pine gaps
    PROVISIONALLY REFUSED ash seedlings: other studies are in the way
      blocked by ash gaps at S1, S2
      would fit without ash gaps
      waits on fire
    REFUSED wide ash: it wouldn't fit even in an empty forest
    PROVISIONALLY REFUSED pine litter: other studies are in the way
      blocked by pine gaps at R1, R2
      would fit without pine gaps
      waits on fire
    1 granted, 1 provisional, 5 not granted
    """

  expect_report(asked, expected, "--search-limit 0", exit_code: 3)
}

test "an unexplained refusal is provisional too, and waits on each undecided proposal before it" {
  request = row_too_short_for_three_burns([
    three_burns("first"),
    asking("second", "thin"),
    three_burns("third", 2060),
    three_burns("fourth"),
    three_burns("fifth", 2090),
  ])

  report = decide(request, 0)
  expect report.refusals.map(refusal => refusal.waits_on) == [[], [], ["first", "third"], []]
  expect summary.of(report).contains("""
    PROVISIONALLY REFUSED fourth: it doesn't fit, and the search reached its limit before finding why
      a higher search limit might find more that's in its way
      waits on first and third
    UNDECIDED fifth
    """)
}

const provisional_refusals: Str = embed "../golden/provisional_refusals.json"

test "--json ends each refusal with those that it waits on" with scenarios {
  expect_report(
    beside_an_undecided_fire([]),
    provisional_refusals.trim_end(),
    "--json --search-limit 0",
    exit_code: 3,
  )
}
