// A proposal's four conditions, and the advice to drop one.

import json
import plots { ProposalEntry, Reason, Rectangle, TreatmentEntry, decide, default_work_limit }
import server/scenarios
import ../main { expect_invalid, expect_report }
import ./parts {
  asking, asking_for_both, burn_and_thin, drawn_map, request_on, row, row_too_short_for_three_burns,
  small_plot, three_burns, treating, wide_thin_and_burn, years,
}

const fertilize_and_thin: List<TreatmentEntry> = [
  TreatmentEntry { name: "fertilize", buffer_m: 10, downhill_m: 200, recovery_years: 2 },
  TreatmentEntry { name: "thin", buffer_m: 5, downhill_m: 0, recovery_years: 2 },
]

test "independent replicates are out of each other's reach, in any habitat" with scenarios {
  map = [
    small_plot("A1", 0, soil: "clay"),
    small_plot("A2", 50, soil: "clay", disturbed: true),
    small_plot("B1", 80, disturbed: true),
    small_plot("B2", 130, drains_to: "B3"),
    small_plot("B3", 180),
    small_plot("R1", 0, 500, trees: "pine", drains_to: "R2"),
    small_plot("R2", 50, 500, trees: "pine", drains_to: "R3"),
    small_plot("R3", 100, 500, trees: "pine", drains_to: "R4"),
    small_plot("R4", 150, 500, trees: "pine"),
  ]

  proposals = [
    ProposalEntry {
      ..asking("oak nitrogen", "fertilize"),
      sets: 2,
      trees: ["oak"],
      independent: true,
    },
    ProposalEntry {
      ..asking("pine nitrogen", "fertilize"),
      sets: 2,
      trees: ["pine"],
      independent: true,
    },
  ]

  expected = """
    GRANTED oak nitrogen, 2027-2029, protected until the end of 2031
      set 1 (clay, oak, dry): fertilize A2; compare with A1
      set 2 (loam, oak, dry): fertilize B3; compare with B2
      treats 1 undisturbed plot
    REFUSED pine nitrogen: it wouldn't fit even in an empty forest
      would fit if it dropped independent
    1 granted, 1 not granted
    """

  expect_report(request_on(map, fertilize_and_thin, proposals), expected)
}

test "an undisturbed grant's plots may be treated afterward, but not beforehand" with scenarios {
  map = [small_plot("P1", 0, drains_to: "P2"), small_plot("P2", 50)]
  proposals = [
    ProposalEntry { ..asking("old growth", "fertilize", 2040), undisturbed: true },
    asking("early", "fertilize"),
    asking("late", "fertilize", 2045),
  ]

  expected = """
    GRANTED old growth, 2040-2042, protected until the end of 2044
      set 1 (loam, oak, dry): fertilize P2; compare with P1
      treats 1 undisturbed plot
    GRANTED late, 2045-2047, protected until the end of 2049
      set 1 (loam, oak, dry): fertilize P2; compare with P1
      treats only ground that's already disturbed
    REFUSED early: other studies are in the way
      blocked by old growth at P2
      would fit without old growth
    2 granted, 1 not granted
    """

  expect_report(request_on(map, fertilize_and_thin, proposals), expected)
}

test "a study that treated a plot long ago blocks one that needs it undisturbed" with scenarios {
  map = [small_plot("P1", 0, drains_to: "P2"), small_plot("P2", 50), small_plot("P3", 80)]
  proposals = [
    ProposalEntry { ..asking("old growth", "fertilize", 2040), undisturbed: true },
    asking("early", "fertilize"),
    ProposalEntry { ..asking("second look", "fertilize", 2060), undisturbed: true },
  ]

  var asked = request_on(map, fertilize_and_thin, proposals)
  asked.experiments = [
    treating("old nitrogen", years(1990, 1992), "fertilize", "P3", controls: ["P1"]),
  ]

  expected = """
    GRANTED old growth, 2040-2042, protected until the end of 2044
      set 1 (loam, oak, dry): fertilize P2; compare with P1
      treats 1 undisturbed plot
    GRANTED early, 2027-2029, protected until the end of 2031
      set 1 (loam, oak, dry): fertilize P3; compare with P1
      treats only ground that's already disturbed
    REFUSED second look: other studies are in the way
      blocked by old nitrogen at P3
      blocked by old growth at P2
      blocked by early at P3
      would fit without old growth
      would fit if it dropped undisturbed
    2 granted, 1 not granted
    """

  expect_report(asked, expected)
}

test "every two plots in a set are close enough, even two comparison plots" with scenarios {
  map = [small_plot("P1", 26, 26, disturbed: true), small_plot("P2", 0), small_plot("P3", 50, 60)]
  proposals = [
    ProposalEntry { ..asking("touching", "thin"), set_within_m: 0 },
    ProposalEntry { ..asking("tight", "thin"), controls_per_set: 2, set_within_m: 49 },
    ProposalEntry { ..asking("close", "thin"), controls_per_set: 2, set_within_m: 50 },
  ]

  expected = """
    GRANTED close, 2027-2029, protected until the end of 2031
      set 1 (loam, oak, dry): thin P1; compare with P2, P3
      treats only ground that's already disturbed
    REFUSED touching: it wouldn't fit even in an empty forest
      would fit if it dropped set_within_m
    REFUSED tight: it wouldn't fit even in an empty forest
      would fit if it dropped set_within_m
    1 granted, 2 not granted
    """

  expect_report(request_on(map, fertilize_and_thin, proposals), expected)
}

test "a width of 0 takes plots that share an edge or just a corner" {
  (south, grants) = each((0, 1), (20, 1), (21, 0))
  map = [small_plot("A", 0), small_plot("B", 20, south)]
  touching = ProposalEntry { ..asking("new", "thin"), set_within_m: 0 }
  expect decide(request_on(map, burn_and_thin, [touching])).grants.size == grants
}

test "a set leaves its nearest comparison plot to one that has no other" with scenarios {
  map = [
    small_plot("P1", 0),
    small_plot("P2", 60, disturbed: true),
    small_plot("P3", 90),
    small_plot("P4", 150, disturbed: true),
    small_plot("P5", 900, disturbed: true),
  ]

  proposals = [ProposalEntry { ..asking("gaps", "thin"), sets: 2, set_within_m: 40 }]
  expected = """
    GRANTED gaps, 2027-2029, protected until the end of 2031
      set 1 (loam, oak, dry): thin P2; compare with P1
      set 2 (loam, oak, dry): thin P4; compare with P3
      treats only ground that's already disturbed
    1 granted, 0 not granted
    """

  expect_report(request_on(map, fertilize_and_thin, proposals), expected)
}

test "many close sets don't crowd out each other's comparison plots" {
  var request = request_on(drawn_map(["aaaaaaaaaaaaaaa"; 15]), wide_thin_and_burn)
  request.treatments[0].buffer_m = 0
  request.proposals = [
    ProposalEntry { ..asking("new", "thin", sets: 20), controls_per_set: 3, set_within_m: 250 },
  ]
  expect decide(request, 1_000_000).grants.size == 1
}

test "stands of one habitat that are too far apart to share a set are counted separately" {
  var request = request_on(drawn_map(["aaaaaa   ".repeat(12)]), wide_thin_and_burn)
  (sets, reasons): (Int, List<Reason>) = each((24, []), (25, [:no_suitable_ground]))
  request.proposals = [ProposalEntry { ..asking("new", "thin", sets: sets), set_within_m: 300 }]
  expect decide(request, 1_000_000).refusals.map(refusal => refusal.reason) == reasons
}

test "plots that no close set could use don't join the stands on each side" {
  var request = request_on(drawn_map(["aaaaaaaaa   a   ".repeat(10)]), wide_thin_and_burn)
  (sets, reasons): (Int, List<Reason>) = each((10, []), (11, [:no_suitable_ground]))
  request.proposals = [ProposalEntry { ..asking_for_both("new", sets), set_within_m: 340 }]
  expect decide(request, 1_000_000).refusals.map(refusal => refusal.reason) == reasons
}

test "a refusal names each condition that would be enough to drop by itself" with scenarios {
  var map = [
    small_plot("P1", 0, drains_to: "P2"),
    small_plot("P2", 100),
    small_plot("P3", 140, disturbed: true),
  ]
  map[0].bounds = Rectangle { west: 0, south: 0, east: 25, north: 16 }
  map[2].bounds = Rectangle { west: 140, south: 0, east: 159, north: 21 }
  proposals = [
    ProposalEntry {
      ..asking("either", "fertilize"),
      min_area_m2: 400,
      set_within_m: 20,
      independent: true,
    },
    ProposalEntry { ..asking("neither", "fertilize"), min_area_m2: 401, set_within_m: 19 },
    ProposalEntry { ..asking("large", "fertilize"), min_area_m2: 400 },
  ]

  expected = """
    GRANTED large, 2027-2029, protected until the end of 2031
      set 1 (loam, oak, dry): fertilize P2; compare with P1
      treats 1 undisturbed plot
    REFUSED either: it wouldn't fit even in an empty forest
      would fit if it dropped set_within_m or min_area_m2
    REFUSED neither: it wouldn't fit even in an empty forest
    1 granted, 2 not granted
    """

  expect_report(request_on(map, fertilize_and_thin, proposals), expected)
}

test "a condition that the limit leaves in doubt isn't named" {
  // No plot is large enough, and finding that three burns wouldn't fit anyway takes a search.
  request =
    row_too_short_for_three_burns([ProposalEntry { ..three_burns("new"), min_area_m2: 10_001 }])
  (limit, is_settled) = each((0, false), (default_work_limit, true))
  refusal = decide(request, limit).refusals[0]
  expect refusal.reason == :no_suitable_ground and refusal.would_fit_dropping.is_empty()
  expect refusal.lists_every_condition == is_settled
}

const conditions_report: Str = embed "../golden/conditions.json"

test "--json has each refusal's conditions to drop" with scenarios {
  map = [
    small_plot("P1", 0, drains_to: "P2"),
    small_plot("P2", 50),
    small_plot("R1", 0, 500, trees: "pine"),
    small_plot("R2", 50, 500, trees: "pine", disturbed: true),
  ]

  proposals = [
    ProposalEntry {
      ..asking("all four", "fertilize"),
      independent: true,
      undisturbed: true,
      set_within_m: 30,
      min_area_m2: 400,
    },
    ProposalEntry { ..asking("old pines", "fertilize"), trees: ["pine"], undisturbed: true },
    ProposalEntry { ..asking("plain", "fertilize", 2028), trees: ["oak"] },
  ]

  expect_report(
    request_on(map, fertilize_and_thin, proposals),
    conditions_report.trim_end(),
    "--json",
  )
}

test "a condition's number may be as large as the largest map needs, or larger" {
  edge = 100_000_000
  (width, area, grants) = each(
    (2 * edge - 200, 0, 1),
    (2 * edge - 201, 0, 0),
    (Int.max_value(), 200 * edge, 1),
    (Int.max_value(), Int.max_value(), 0),
  )

  var map = row(["loam"; 2])
  map[0].bounds = Rectangle { west: -edge, south: -edge, east: 100 - edge, north: edge }
  map[1].bounds = Rectangle { west: edge - 100, south: -edge, east: edge, north: edge }
  wanted = ProposalEntry { ..asking("new", "thin"), set_within_m: width, min_area_m2: area }
  expect decide(request_on(map, burn_and_thin, [wanted])).grants.size == grants
}

test "a negative number in a condition is refused by its name" with scenarios {
  field = each("set_within_m", "min_area_m2")
  asked = request_on(row(["loam"; 6]), burn_and_thin, [asking("fire", "burn", sets: 2)])
  input = json.encode(asked).replace(`"sets":2`, "\"sets\":2,\"{field}\":-1")
  expect_invalid(input, "\"proposals[0].{field}\": must be at least 0")
}
