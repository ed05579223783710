// How long a study's plots are protected, by its recovery and by its `protected_until`.

import json
import plots {
  BlockerEntry, ExperimentEntry, PlotEntry, ProposalEntry, Request, TreatedPlot, TreatmentEntry,
  decide,
}
import server/scenarios { run_command }
import ../main { expect_invalid, expect_report, with_tool }
import ./parts { asking, creek, ranked, request_on, small_plot, treating, years }

const thin_and_slow_burn: List<TreatmentEntry> = [
  TreatmentEntry { name: "thin", buffer_m: 0, downhill_m: 0, recovery_years: 2 },
  TreatmentEntry { name: "burn", buffer_m: 50, downhill_m: 0, recovery_years: 9 },
]

test "all of an experiment's plots are protected until its slowest treatment has recovered" {
  map = [small_plot("A", 0), small_plot("B", 500), small_plot("C", 1000), small_plot("D", 1500)]
  var treated: List<TreatedPlot> = [
    TreatedPlot { plot: "A", treatment: "thin" },
    TreatedPlot { plot: "B", treatment: "burn" },
  ]

  if each(false, true) { treated.reverse() }
  var request = request_on(map, thin_and_slow_burn, [asking("new", "thin", 2029)])
  request.experiments = [
    ExperimentEntry { name: "old", years: years(2020, 2020), treated, controls: ["C"] },
  ]

  expect decide(request).refusals.map(refusal => refusal.blocked_by)
    == [[BlockerEntry { study: "old", plots: ["A", "B", "C"] }]]

  request.proposals = [asking("new", "thin", 2030, sets: 2)]
  expect decide(request).grants.size == 1
}

test "a protected_until that's no later than an experiment's recovery doesn't shorten it" {
  var request = request_on([small_plot("A", 0), small_plot("B", 500)], thin_and_slow_burn)
  request.experiments = [
    ExperimentEntry {
      ..treating("old", years(2020, 2020), "burn", "A", controls: ["B"]),
      protected_until: each(2020, 2028),
    },
  ]

  request.proposals = [asking("new", "thin", 2029)]
  expect decide(request).refusals.map(refusal => refusal.blocked_by)
    == [[BlockerEntry { study: "old", plots: ["A", "B"] }]]
}

test "a grant is protected until it has recovered, or until its year if that's later" {
  (year, protected_until, end) = each(
    (2030, 2030, 2039),
    (2030, 2038, 2039),
    (2030, 2040, 2040),
    (2030, 9999, 9999),
    (9998, 9999, 10_007),
  )

  var request = request_on([small_plot("A", 0), small_plot("B", 500)], thin_and_slow_burn)
  request.proposals = [
    ProposalEntry { ..asking("new", "burn"), years: years(year, year), protected_until },
    ProposalEntry { ..asking("next", "thin"), years: years(min(end, 9999), min(end, 9999)) },
  ]

  report = decide(request)
  expect report.grants.map(grant => grant.protected_until) == [end]
  expect report.refusals[0].blocked_by == [BlockerEntry { study: "new", plots: ["A", "B"] }]
}

// A burn reaches 15 m, feeding only reaches downhill, and thinning reaches no other plot.
const burn_feed_and_thin: List<TreatmentEntry> = [
  TreatmentEntry { name: "burn", buffer_m: 15, downhill_m: 0, recovery_years: 2 },
  TreatmentEntry { name: "feed", buffer_m: 0, downhill_m: 100, recovery_years: 1 },
  TreatmentEntry { name: "thin", buffer_m: 0, downhill_m: 0, recovery_years: 1 },
]

fn loam_pair() -> List<PlotEntry> {
  [small_plot("P1", 0, disturbed: true), small_plot("P2", 200)]
}

test "no grant reaches an experiment's plots through the year that it gives" with scenarios {
  map = loam_pair() + [small_plot("W1", 30, soil: "peat"), small_plot("W2", 230, soil: "peat")]
  proposals = [
    ProposalEntry { ..asking("early fire", "burn", 2030), soils: ["loam"] },
    ProposalEntry { ..asking("late fire", "burn", 2031), soils: ["loam"] },
  ]

  var asked = request_on(map, burn_feed_and_thin, proposals)
  asked.experiments = [
    ExperimentEntry {
      name: "salamanders",
      years: years(2015, 2020),
      controls: ["W1", "W2"],
      protected_until: 2030,
    },
  ]

  expected = """
    GRANTED late fire, 2031-2033, protected until the end of 2035
      set 1 (loam, oak, dry): burn P1; compare with P2
      treats only ground that's already disturbed
    REFUSED early fire: other studies are in the way
      blocked by salamanders at P1, P2
      would fit without salamanders
    1 granted, 1 not granted
    """

  expect_report(asked, expected)
}

test "experiments clash if one reaches a plot that the other still has protected" with scenarios {
  var asked =
    request_on(loam_pair() + [small_plot("P3", 230), small_plot("P4", 400)], burn_feed_and_thin)
  asked.experiments = [
    ExperimentEntry {
      ..treating("old gaps", years(2010, 2012), "thin", "P1"),
      controls: ["P2"],
      protected_until: 2030,
    },
    treating("ridge fire", years(2025, 2027), "burn", "P3", controls: ["P4"]),
  ]

  expected = """
    WARNING the existing experiments old gaps and ridge fire already clash
    0 granted, 0 not granted
    """

  expect_report(asked, expected)
}

fn long_fire() -> ProposalEntry {
  ProposalEntry { ..asking("fire", "burn"), soils: ["loam"], protected_until: 2040 }
}

test "a neighbor may begin once a burn has recovered, while it's still protected" with scenarios {
  clay = [small_plot("Q1", 30, soil: "clay", disturbed: true), small_plot("Q2", 100, soil: "clay")]
  gaps = ProposalEntry { ..asking("gaps", "thin", 2032), soils: ["clay"] }
  expected = """
    GRANTED fire, 2027-2029, protected until the end of 2040
      set 1 (loam, oak, dry): burn P1; compare with P2
      treats only ground that's already disturbed
    GRANTED gaps, 2032-2034, protected until the end of 2035
      set 1 (clay, oak, dry): thin Q1; compare with Q2
      treats only ground that's already disturbed
    2 granted, 0 not granted
    """

  expect_report(request_on(loam_pair() + clay, burn_feed_and_thin, [long_fire(), gaps]), expected)
}

test "a grant holds its plots through the year that it gives, and no longer" with scenarios {
  proposals = [long_fire(), asking("too soon", "thin", 2040), asking("next", "thin", 2041)]
  expected = """
    GRANTED fire, 2027-2029, protected until the end of 2040
      set 1 (loam, oak, dry): burn P1; compare with P2
      treats only ground that's already disturbed
    GRANTED next, 2041-2043, protected until the end of 2044
      set 1 (loam, oak, dry): thin P1; compare with P2
      treats only ground that's already disturbed
    REFUSED too soon: other studies are in the way
      blocked by fire at P1, P2
      would fit without fire
    2 granted, 1 not granted
    """

  expect_report(request_on(loam_pair(), burn_feed_and_thin, proposals), expected)
}

test "runoff is kept from a comparison plot that's still protected" with scenarios {
  clay = [
    small_plot("Q1", 300, soil: "clay", drains_to: "P2", disturbed: true),
    small_plot("Q2", 600, soil: "clay"),
  ]

  nitrogen = ProposalEntry { ..asking("nitrogen", "feed", 2035), soils: ["clay"] }
  expected = """
    GRANTED fire, 2027-2029, protected until the end of 2040
      set 1 (loam, oak, dry): burn P1; compare with P2
      treats only ground that's already disturbed
    GRANTED nitrogen, 2035-2037, protected until the end of 2038
      set 1 (clay, oak, dry): feed Q2; compare with Q1
      treats 1 undisturbed plot
    2 granted, 0 not granted
    """

  expect_report(
    request_on(loam_pair() + clay, burn_feed_and_thin, [long_fire(), nitrogen]),
    expected,
  )
}

const protection_report: Str = embed "../golden/protection.json"

test "a proposal gets all of its years or none, even if it drops a condition" with scenarios {
  proposals = [
    asking("future", "thin", 2040),
    ProposalEntry { ..asking("long watch", "thin"), protected_until: 2040, min_area_m2: 400 },
    ProposalEntry { ..asking("shorter watch", "thin"), protected_until: 2039 },
  ]

  expect_report(
    request_on(loam_pair(), burn_feed_and_thin, proposals),
    protection_report.trim_end(),
    "--json",
  )
}

// The owls' study gives its own last year, which is the earliest that's valid.
const owl_wood = Request {
  plots: [small_plot("A", 0, disturbed: true), small_plot("B", 120)],
  treatments: [TreatmentEntry { name: "burn", buffer_m: 30, downhill_m: 0, recovery_years: 3 }],
  experiments: [
    ExperimentEntry {
      name: "owls",
      years: years(2010, 2020),
      controls: ["A"],
      protected_until: 2020,
    },
  ],
}

test "a protected_until before its study's last year is refused, with both names" with scenarios {
  var asked = Request { ..owl_wood, proposals: [asking("fire", "burn")] }
  asked.experiments[0].protected_until = 204
  expect_invalid(
    json.encode(asked),
    "'owls' has a protected_until of 204, before its last year, 2020",
  )

  asked = Request {
    ..owl_wood,
    proposals: [ProposalEntry { ..asking("embers", "burn"), protected_until: 2028 }],
  }

  expect_invalid(
    json.encode(asked),
    "'embers' has a protected_until of 2028, before its last year, 2029",
  )
}

test "its last year, or one in its recovery, is accepted and shortens nothing" with scenarios {
  proposals = [
    ProposalEntry { ..asking("fire", "burn"), protected_until: 2029 },
    asking("soon", "burn", 2032),
    ProposalEntry { ..asking("later", "burn", 2033), protected_until: 2036 },
  ]

  expected = """
    GRANTED fire, 2027-2029, protected until the end of 2032
      set 1 (loam, oak, dry): burn A; compare with B
      treats only ground that's already disturbed
    GRANTED later, 2033-2035, protected until the end of 2038
      set 1 (loam, oak, dry): burn A; compare with B
      treats only ground that's already disturbed
    REFUSED soon: other studies are in the way
      blocked by fire at A, B
      would fit without fire
    2 granted, 1 not granted
    """

  expect_report(Request { ..owl_wood, proposals: ranked(proposals) }, expected)
}

fn creek_protecting(study: Str, until: Str) -> Text {
  creek.utf8_lossy().replace("\"{study}\",", "\"{study}\", \"protected_until\": {until},")
}

test "a protected_until of null changes nothing" with scenarios {
  input = creek_protecting(each("salamanders", "pine fire"), "null")
  expect input.contains("protected_until")
  with_tool(() => {
    expect run_command("-", input: input) == run_command("creek.json")
  })
}

test "a protected_until that isn't a year is refused by its name" with scenarios {
  (study, list) = each(("salamanders", "experiments"), ("pine fire", "proposals"))
  until = each("0", "-1", "10000", "99999999999999999999", "2040.5", `"2040"`, "true", "[2040]")
  with_tool(() => {
    result = run_command("-", input: creek_protecting(study, until))
    expect result.exit_code == 1 and result.stdout.is_empty()
    expect result.stderr.contains("{list}[0].protected_until")
  })
}
