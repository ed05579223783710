// Which plots a proposal is granted.

import plots { PlotSet, ProposalEntry, TreatedPlot, decide }
import server/scenarios
import ../main { expect_report }
import ./parts {
  asking, asking_for_both, bare_refusal, burn_and_thin, drawn_map, request_on, row,
  wide_thin_and_burn,
}

test "plots that differ only in drainage don't match" {
  var map = row(["loam"; 3])
  map[1].drainage = "wet"
  proposals = [asking("new", "thin")]
  expect decide(request_on(map[..2], burn_and_thin, proposals)).refusals
    == [bare_refusal("new", :no_suitable_ground)]

  expect decide(request_on(map, burn_and_thin, proposals)).grants[0].sets == [
    PlotSet {
      soil: "loam",
      trees: "oak",
      drainage: "dry",
      treated: [TreatedPlot { plot: "P1", treatment: "thin" }],
      controls: ["P3"],
    },
  ]
}

test "the first priority gets the sets that four small stands have room for" {
  // The stands have room for 3, 1, 2 and 0 sets of both treatments.
  map = drawn_map(["a aaa   bbb  c c c  ddd", "a         b  c ccc  ddd", "a aaa  bb b"])
  proposals = [asking_for_both("first", 6), asking_for_both("last", 1)]
  expect decide(request_on(map, wide_thin_and_burn, proposals)).grants.map(grant => grant.study)
    == ["first"]
}

test "a grant looks just as hard for disturbed ground at the lowest limit" with scenarios {
  var asked = request_on(row(["clay", "loam", "clay", "clay", "loam"]), burn_and_thin)
  for edit plot in asked.plots[3..] { plot.disturbed = true }
  asked.proposals = [ProposalEntry { ..asking("fire", "burn"), treatments: ["burn", "thin"] }]
  expected = """
    GRANTED fire, 2027-2029, protected until the end of 2034
      set 1 (clay, oak, dry): burn P1, thin P4; compare with P3
      treats 1 undisturbed plot
    1 granted, 0 not granted
    """

  expect_report(asked, expected, "--search-limit 0")
}
