// Which plots a proposal is granted.

import plots { PlotSet, ProposalEntry, TreatedPlot, decide }
import server/scenarios
import ../main { expect_report }
import ./parts {
  asking, asking_for_both, bare_refusal, burn_and_thin, drawn_map, request_on, row, small_plot,
  thin_burn_and_feed, watching, wide_thin_and_burn,
}

test "ties in priority go in the order listed, whatever their names and years" with scenarios {
  var asked =
    request_on([small_plot("A", 0, disturbed: true), small_plot("B", 200)], thin_burn_and_feed)
  asked.proposals = [
    ProposalEntry { ..asking("low", "thin", 2026), priority: 2 },
    asking("zinc", "thin", 2028),
    asking("ash", "thin"),
  ]

  expected = """
    GRANTED zinc, 2028-2030, protected until the end of 2032
      set 1 (loam, oak, dry): thin A; compare with B
      treats only ground that's already disturbed
    REFUSED ash: other studies are in the way
      blocked by zinc at A, B
      would fit without zinc
    REFUSED low: other studies are in the way
      blocked by zinc at A, B
      would fit without zinc
    1 granted, 2 not granted
    """

  expect_report(asked, expected)
}

test "a buffer reaches a corner at exactly its distance, and no further" with scenarios {
  // W is 50 m from A, and just over 50 m from B.
  map = [
    small_plot("W", 0, soil: "peat"),
    small_plot("A", 50, 60, disturbed: true),
    small_plot("B", -51, -60),
    small_plot("C", 500, soil: "clay", disturbed: true),
  ]

  fire = ProposalEntry { ..asking("fire", "burn"), soils: ["loam"] }
  var asked = request_on(map, thin_burn_and_feed, [fire])
  asked.experiments = [watching("newts", ["W"])]
  expected = """
    GRANTED fire, 2027-2029, protected until the end of 2032
      set 1 (loam, oak, dry): burn B; compare with A
      treats 1 undisturbed plot
    1 granted, 0 not granted
    """

  expect_report(asked, expected)
}

test "runoff reaches a near plot, even by way of a far one and a loop" with scenarios {
  map = [
    small_plot("A", 0, drains_to: "F", disturbed: true),
    small_plot("F", 900, soil: "clay", drains_to: "W"),
    small_plot("W", 150, soil: "peat", drains_to: "F"),
    small_plot("B", 200),
  ]

  nitrogen = ProposalEntry { ..asking("nitrogen", "feed"), soils: ["loam"] }
  var asked = request_on(map, thin_burn_and_feed, [nitrogen])
  asked.experiments = [watching("newts", ["W"])]
  expected = """
    GRANTED nitrogen, 2027-2029, protected until the end of 2030
      set 1 (loam, oak, dry): feed B; compare with A
      treats 1 undisturbed plot
    1 granted, 0 not granted
    """

  expect_report(asked, expected)
}

test "plots that differ only in drainage don't match" {
  var map = row(["loam"; 3])
  map[1].drainage = "wet"
  proposals = [asking("new", "thin")]
  expect decide(request_on(map[..2], burn_and_thin, proposals)).refusals
    == [bare_refusal("new", :no_suitable_ground)]

  expect decide(request_on(map, burn_and_thin, proposals)).grants[0].sets == [
    PlotSet {
      soil: "loam",
      trees: "oak",
      drainage: "dry",
      treated: [TreatedPlot { plot: "P1", treatment: "thin" }],
      controls: ["P3"],
    },
  ]
}

test "the first priority gets the sets that four small stands have room for" {
  // The stands have room for 3, 1, 2 and 0 sets of both treatments.
  map = drawn_map(["a aaa   bbb  c c c  ddd", "a         b  c ccc  ddd", "a aaa  bb b"])
  proposals = [asking_for_both("first", 6), asking_for_both("last", 1)]
  expect decide(request_on(map, wide_thin_and_burn, proposals)).grants.map(grant => grant.study)
    == ["first"]
}

test "a grant looks just as hard for disturbed ground at the lowest limit" with scenarios {
  var asked = request_on(row(["clay", "loam", "clay", "clay", "loam"]), burn_and_thin)
  for edit plot in asked.plots[3..] { plot.disturbed = true }
  asked.proposals = [ProposalEntry { ..asking("fire", "burn"), treatments: ["burn", "thin"] }]
  expected = """
    GRANTED fire, 2027-2029, protected until the end of 2034
      set 1 (clay, oak, dry): burn P1, thin P4; compare with P3
      treats 1 undisturbed plot
    1 granted, 0 not granted
    """

  expect_report(asked, expected, "--search-limit 0")
}
