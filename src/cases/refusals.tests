// What a refusal says, and what it admits to when a search reaches its limit.

import plots { BlockerEntry, ExperimentEntry, ProposalEntry, RefusalEntry, decide, parse }
import server/scenarios
import ../main { expect_report }
import ../summary
import ./parts {
  asking, bare_refusal, burn_and_thin, creek, request_on, row, row_too_short_for_three_burns,
  small_plot, small_row, thin_burn_and_feed, three_burns, watching,
}

test "grants are asked to give way before an existing experiment is" with scenarios {
  map = [
    small_plot("A", 0),
    small_plot("B", 100),
    small_plot("C", 200, soil: "clay", disturbed: true),
    small_plot("D", 300, soil: "clay"),
    small_plot("E", 400, soil: "sand", disturbed: true),
    small_plot("F", 500, soil: "sand"),
  ]

  proposals = [
    ProposalEntry { ..asking("clay gaps", "thin"), soils: ["clay"] },
    ProposalEntry { ..asking("sand gaps", "thin"), soils: ["sand"] },
    asking("wide gaps", "thin", sets: 2),
  ]

  var asked = request_on(map, thin_burn_and_feed, proposals)
  asked.experiments = [watching("owls", ["A"])]
  expected = """
    GRANTED clay gaps, 2027-2029, protected until the end of 2031
      set 1 (clay, oak, dry): thin C; compare with D
      treats only ground that's already disturbed
    GRANTED sand gaps, 2027-2029, protected until the end of 2031
      set 1 (sand, oak, dry): thin E; compare with F
      treats only ground that's already disturbed
    REFUSED wide gaps: other studies are in the way
      blocked by owls at A
      blocked by clay gaps at C, D
      blocked by sand gaps at E, F
      would fit without clay gaps and sand gaps
    2 granted, 1 not granted
    """

  expect_report(asked, expected)
}

test "just the first eight of a blocker's plots are printed" with scenarios {
  map = small_row(10, step: 100)
  var asked = request_on(map, thin_burn_and_feed, [asking("gaps", "thin")])
  asked.experiments = [
    ExperimentEntry { ..watching("owls", []), controls: map.map(plot => plot.name) },
  ]
  expected = """
    REFUSED gaps: other studies are in the way
      blocked by owls at P1, P2, P3, P4, P5, P6, P7, P8 and 2 more
      would fit without owls
    0 granted, 1 not granted
    """

  expect_report(asked, expected)
}

test "a study isn't named for ground on which no set could go" {
  // A burn on either clay plot would reach the other.
  map = [
    small_plot("A", 0),
    small_plot("B", 500),
    small_plot("C", 5000, soil: "clay"),
    small_plot("D", 5030, soil: "clay"),
  ]

  var request = request_on(map, burn_and_thin, [asking("new", "burn")])
  request.experiments = [watching("owls", ["A"]), watching("moss", ["C"])]
  expect decide(request).refusals == [
    RefusalEntry {
      ..bare_refusal("new", :blocked),
      blocked_by: [BlockerEntry { study: "owls", plots: ["A"] }],
      would_fit_without: ["owls"],
    },
  ]
}

test "no study is blamed if the search can't tell whether the proposal could ever fit" {
  var request = row_too_short_for_three_burns([three_burns("new")])
  request.experiments = [watching("owls", ["P1"])]
  expect decide(request, 0).refusals
    == [RefusalEntry { ..bare_refusal("new", :unexplained), lists_every_blocker: false }]
  expect decide(request).refusals == [bare_refusal("new", :no_suitable_ground)]
}

test "an unexplained refusal says that a higher limit might find more" with scenarios {
  // This row of small plots is too short for three burns as well.
  var asked = request_on(small_row(6, step: 60), thin_burn_and_feed, [three_burns("fire")])
  asked.experiments = [watching("owls", ["P1"])]
  expected = """
    REFUSED fire: it doesn't fit, and the search reached its limit before finding why
      a higher search limit might find more that's in its way
    0 granted, 1 not granted
    """

  expect_report(asked, expected, "--search-limit 0")
}

test "a refusal that's certain but unexplained isn't undecided" with scenarios {
  var asked = parse(creek)
  asked.experiments.push(ExperimentEntry {
    name: "frogs",
    years: asked.proposals[3].years,
    controls: ["C1"],
  })

  asked.proposals = [asked.proposals[3]]
  expected = """
    REFUSED alder fire: it doesn't fit, and the search reached its limit before finding why
      a higher search limit might find more that's in its way
    0 granted, 1 not granted
    """

  expect_report(asked, expected, "--search-limit 0")
}

test "the manager is told if a study may have been asked to give way for nothing" {
  map = row(["loam", "loam", "loam", "peat", "loam", "loam"])
  var request = request_on(map, burn_and_thin, [asking("new", "burn", sets: 2)])
  request.experiments = [watching("owls", ["P1"]), watching("moss", ["P3"])]
  thorough = decide(request)
  expect thorough.refusals[0].would_fit_without == ["moss"]
  expect not summary.of(thorough).contains("a higher search limit")

  hurried = decide(request, 0)
  expect hurried.refusals[0].would_fit_without == ["owls", "moss"]
  expect summary.of(hurried).contains("a higher search limit")
}
