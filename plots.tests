import ./src/cases/parts {
  asking, asking_for_both, bare_refusal, burn_and_thin, creek, drawn_map, request_on, row,
  row_too_short_for_three_burns, small_plot, three_burns, treating, watching, wide_thin_and_burn,
  years,
}
import ./src/summary

test "a grant names its plots, and a refusal its blockers" {
  report = decide(parse(creek))
  expect report.grants.map(grant => grant.study) == ["pine fire", "oak gaps"]
  expect report.grants[1] == GrantEntry {
    study: "oak gaps",
    years: Years { first: 2028, last: 2032 },
    protected_until: 2036,
    sets: [
      PlotSet {
        soil: "loam",
        trees: "oak",
        drainage: "moist",
        treated: [TreatedPlot { plot: "S2", treatment: "thin" }],
        controls: ["S1"],
      },
    ],
    undisturbed_plots_treated: 0,
    is_least_disturbing: true,
    waits_on: [],
  }

  expect report.refusals == [
    RefusalEntry {
      ..bare_refusal("oak nitrogen", :blocked),
      blocked_by: [
        BlockerEntry { study: "salamanders", plots: ["S1", "S2", "S3", "S4", "S5"] },
        BlockerEntry { study: "pine fire", plots: ["S4", "S5"] },
      ],
      would_fit_without: ["salamanders", "pine fire"],
    },
    bare_refusal("alder fire", :no_suitable_ground),
  ]
}

test "grants that come back as experiments clash with nothing, and keep their ground" {
  var request = parse(creek)
  for grant in decide(request).grants {
    request.experiments.push(ExperimentEntry {
      name: "granted {grant.study}",
      years: grant.years,
      treated: grant.sets.flat_map(set => set.treated),
      controls: grant.sets.flat_map(set => set.controls),
    })
  }

  again = decide(request)
  expect again.existing_clashes.is_empty()
  expect again.refusals[0].study == "pine fire"
  expect again.refusals[0].would_fit_without == ["granted pine fire"]
}

test "experiments that already clash are reported, and change no other decision" {
  var request = parse(creek)
  before = decide(request)
  request.experiments.push(ExperimentEntry {
    name: "spill",
    years: Years { first: 2012, last: 2012 },
    treated: [TreatedPlot { plot: "C1", treatment: "fertilize" }],
  })

  expect decide(request) == Report { ..before, existing_clashes: [("salamanders", "spill")] }
}

const thin_and_slow_burn: List<TreatmentEntry> = [
  TreatmentEntry { name: "thin", buffer_m: 0, downhill_m: 0, recovery_years: 2 },
  TreatmentEntry { name: "burn", buffer_m: 50, downhill_m: 0, recovery_years: 9 },
]

test "all of an experiment's plots are protected until its slowest treatment has recovered" {
  map = [small_plot("A", 0), small_plot("B", 500), small_plot("C", 1000), small_plot("D", 1500)]
  var treated: List<TreatedPlot> = [
    TreatedPlot { plot: "A", treatment: "thin" },
    TreatedPlot { plot: "B", treatment: "burn" },
  ]

  if each(false, true) { treated.reverse() }
  var request = request_on(map, thin_and_slow_burn, [asking("new", "thin", 2029)])
  request.experiments = [
    ExperimentEntry { name: "old", years: years(2020, 2020), treated, controls: ["C"] },
  ]

  expect decide(request).refusals.map(refusal => refusal.blocked_by)
    == [[BlockerEntry { study: "old", plots: ["A", "B", "C"] }]]

  request.proposals = [asking("new", "thin", 2030, sets: 2)]
  expect decide(request).grants.size == 1
}

test "plots that differ only in drainage don't match" {
  var map = row(["loam"; 3])
  map[1].drainage = "wet"
  proposals = [asking("new", "thin")]
  expect decide(request_on(map[..2], burn_and_thin, proposals)).refusals
    == [bare_refusal("new", :no_suitable_ground)]

  expect decide(request_on(map, burn_and_thin, proposals)).grants[0].sets == [
    PlotSet {
      soil: "loam",
      trees: "oak",
      drainage: "dry",
      treated: [TreatedPlot { plot: "P1", treatment: "thin" }],
      controls: ["P3"],
    },
  ]
}

test "no study is blamed if the search can't tell whether the proposal could ever fit" {
  var request = row_too_short_for_three_burns([three_burns("new")])
  request.experiments = [watching("owls", ["P1"])]
  expect decide(request, 0).refusals
    == [RefusalEntry { ..bare_refusal("new", :unexplained), lists_every_blocker: false }]
  expect decide(request).refusals == [bare_refusal("new", :no_suitable_ground)]
}

test "a refusal that's certain but unexplained leaves later grants firm" {
  var request = row_too_short_for_three_burns([three_burns("new"), asking("next", "thin")])
  request.experiments = [watching("owls", ["P1"])]
  report = decide(request, 0)
  expect report.refusals.map(refusal => refusal.reason) == [:unexplained]
  expect report.grants.map(grant => grant.waits_on) == [[]]
}

test "a provisional grant holds its ground like any other" {
  request = row_too_short_for_three_burns([
    three_burns("first"),
    asking("second", "thin", sets: 3),
    asking("third", "thin"),
  ])

  report = decide(request, 0)
  expect report.grants.map(grant => (grant.study, grant.waits_on)) == [("second", ["first"])]
  expect report.refusals.map(refusal => refusal.reason) == [:undecided, :blocked]
  expect report.refusals[1].would_fit_without == ["second"]
}

test "a study isn't named for ground on which no set could go" {
  // A burn on either clay plot would reach the other.
  map = [
    small_plot("A", 0),
    small_plot("B", 500),
    small_plot("C", 5000, soil: "clay"),
    small_plot("D", 5030, soil: "clay"),
  ]

  var request = request_on(map, burn_and_thin, [asking("new", "burn")])
  request.experiments = [watching("owls", ["A"]), watching("moss", ["C"])]
  expect decide(request).refusals == [
    RefusalEntry {
      ..bare_refusal("new", :blocked),
      blocked_by: [BlockerEntry { study: "owls", plots: ["A"] }],
      would_fit_without: ["owls"],
    },
  ]
}

test "the manager is told if a study may have been asked to give way for nothing" {
  map = row(["loam", "loam", "loam", "peat", "loam", "loam"])
  var request = request_on(map, burn_and_thin, [asking("new", "burn", sets: 2)])
  request.experiments = [watching("owls", ["P1"]), watching("moss", ["P3"])]
  thorough = decide(request)
  expect thorough.refusals[0].would_fit_without == ["moss"]
  expect not summary.of(thorough).contains("a higher search limit")

  hurried = decide(request, 0)
  expect hurried.refusals[0].would_fit_without == ["owls", "moss"]
  expect summary.of(hurried).contains("a higher search limit")
}

test "the first priority gets the sets that four small stands have room for" {
  // The stands have room for 3, 1, 2 and 0 sets of both treatments.
  map = drawn_map(["a aaa   bbb  c c c  ddd", "a         b  c ccc  ddd", "a aaa  bb b"])
  proposals = [asking_for_both("first", 6), asking_for_both("last", 1)]
  expect decide(request_on(map, wide_thin_and_burn, proposals)).grants.map(grant => grant.study)
    == ["first"]
}

fn warnings_for(request: Request) -> List<Text> {
  text = summary.of(decide(request))
  text.lines().filter(line => line.starts_with("WARNING")).map(line => copy line)
}

// Any field may have any of these, so a word is often on the map only in another field or spelling.
table Word | spelling: Str {
  peat     | "peat"
  pine     | "pine"
  capital  | "Pine"
}

type Habitats = List<(Word, Word, Word)> where it.size <= 3
data Wish { is_urgent: Bool, soils: List<Word>, trees: List<Word>, drainages: List<Word> }
type Wishes = List<Wish> where it.size <= 3

fn spelled(words: [Word]) -> List<Name> { words.map(word => word.spelling) }

test "just the words that no plot has are warned of, once each and as listed" (
  habitats: Habitats,
  wishes: Wishes,
) {
  var request = request_on(row(habitats.map(_ => "loam")), burn_and_thin)
  for at, (soil, trees, drainage) in habitats {
    request.plots[at] = PlotEntry {
      ..request.plots[at],
      soil: soil.spelling,
      trees: trees.spelling,
      drainage: drainage.spelling,
    }
  }

  var expected = List<Text>()
  for at, wish in wishes {
    request.proposals.push(ProposalEntry {
      ..asking("new {at}", "thin"),
      priority: if wish.is_urgent { 1 } else { 2 },
      soils: spelled(wish.soils),
      trees: spelled(wish.trees),
      drainages: spelled(wish.drainages),
    })

    for (field, accepted, on_map) in [
      ("soil", wish.soils, habitats.map(habitat => habitat.0)),
      ("trees", wish.trees, habitats.map(habitat => habitat.1)),
      ("drainage", wish.drainages, habitats.map(habitat => habitat.2)),
    ] {
      for word in accepted.filter(listed => not on_map.has(listed)) {
        expected.push_unique(
          "WARNING new {at} accepts the {field} '{word.spelling}', which no plot has"
        )
      }
    }
  }

  expect warnings_for(request) == expected
}

test "spoiled comparison plots go in the map's order, and only the printed list is shortened" {
  var request = request_on(drawn_map(["aaaaaaaaaaaa"]), wide_thin_and_burn)
  request.treatments[0].buffer_m = 5000
  others = request.plots[1..].map(plot => plot.name)
  request.experiments = [
    ExperimentEntry {
      ..treating("old", years(2020, 2020), "thin", "0-0"),
      controls: others.reversed(),
    },
  ]

  expect decide(request).spoiled_controls == [SpoiledControls { study: "old", plots: others }]
  expect warnings_for(request) == [
    "WARNING the existing experiment old reaches its own comparison plots: 1-0, 2-0, 3-0, 4-0, 5-0, 6-0, 7-0, 8-0 and 3 more",
  ]
}

test "a condition that the limit leaves in doubt isn't named" {
  // No plot is large enough, and finding that three burns wouldn't fit anyway takes a search.
  request =
    row_too_short_for_three_burns([ProposalEntry { ..three_burns("new"), min_area_m2: 10_001 }])
  (limit, is_settled) = each((0, false), (default_work_limit, true))
  refusal = decide(request, limit).refusals[0]
  expect refusal.reason == :no_suitable_ground and refusal.would_fit_dropping.is_empty()
  expect refusal.lists_every_condition == is_settled
}

test "a provisional grant keeps its plots undisturbed too" {
  request = row_too_short_for_three_burns([
    three_burns("first"),
    ProposalEntry { ..asking("second", "thin", sets: 3), undisturbed: true },
    asking("third", "thin", 2000),
  ])

  report = decide(request, 0)
  expect report.grants.map(grant => (grant.study, grant.waits_on)) == [("second", ["first"])]
  expect report.refusals[1].would_fit_without == ["second"]
}

test "a width of 0 takes plots that share an edge or just a corner" {
  (south, grants) = each((0, 1), (20, 1), (21, 0))
  map = [small_plot("A", 0), small_plot("B", 20, south)]
  touching = ProposalEntry { ..asking("new", "thin"), set_within_m: 0 }
  expect decide(request_on(map, burn_and_thin, [touching])).grants.size == grants
}

test "a condition's number may be as large as the largest map needs, or larger" {
  edge = 100_000_000
  (width, area, grants) = each(
    (2 * edge - 200, 0, 1),
    (2 * edge - 201, 0, 0),
    (Int.max_value(), 200 * edge, 1),
    (Int.max_value(), Int.max_value(), 0),
  )

  var map = row(["loam"; 2])
  map[0].bounds = Rectangle { west: -edge, south: -edge, east: 100 - edge, north: edge }
  map[1].bounds = Rectangle { west: edge - 100, south: -edge, east: edge, north: edge }
  wanted = ProposalEntry { ..asking("new", "thin"), set_within_m: width, min_area_m2: area }
  expect decide(request_on(map, burn_and_thin, [wanted])).grants.size == grants
}

test "many close sets don't crowd out each other's comparison plots" {
  var request = request_on(drawn_map(["aaaaaaaaaaaaaaa"; 15]), wide_thin_and_burn)
  request.treatments[0].buffer_m = 0
  request.proposals = [
    ProposalEntry { ..asking("new", "thin", sets: 20), controls_per_set: 3, set_within_m: 250 },
  ]
  expect decide(request, 1_000_000).grants.size == 1
}

test "stands of one habitat that are too far apart to share a set are counted separately" {
  var request = request_on(drawn_map(["aaaaaa   ".repeat(12)]), wide_thin_and_burn)
  (sets, reasons): (Int, List<Reason>) = each((24, []), (25, [:no_suitable_ground]))
  request.proposals = [ProposalEntry { ..asking("new", "thin", sets: sets), set_within_m: 300 }]
  expect decide(request, 1_000_000).refusals.map(refusal => refusal.reason) == reasons
}

test "plots that no close set could use don't join the stands on each side" {
  var request = request_on(drawn_map(["aaaaaaaaa   a   ".repeat(10)]), wide_thin_and_burn)
  (sets, reasons): (Int, List<Reason>) = each((10, []), (11, [:no_suitable_ground]))
  request.proposals = [ProposalEntry { ..asking_for_both("new", sets), set_within_m: 340 }]
  expect decide(request, 1_000_000).refusals.map(refusal => refusal.reason) == reasons
}

test "a protected_until that's no later than an experiment's recovery doesn't shorten it" {
  var request = request_on([small_plot("A", 0), small_plot("B", 500)], thin_and_slow_burn)
  request.experiments = [
    ExperimentEntry {
      ..treating("old", years(2020, 2020), "burn", "A", controls: ["B"]),
      protected_until: each(2020, 2028),
    },
  ]

  request.proposals = [asking("new", "thin", 2029)]
  expect decide(request).refusals.map(refusal => refusal.blocked_by)
    == [[BlockerEntry { study: "old", plots: ["A", "B"] }]]
}

test "a grant is protected until it has recovered, or until its year if that's later" {
  (year, protected_until, end) = each(
    (2030, 2030, 2039),
    (2030, 2038, 2039),
    (2030, 2040, 2040),
    (2030, 9999, 9999),
    (9998, 9999, 10_007),
  )

  var request = request_on([small_plot("A", 0), small_plot("B", 500)], thin_and_slow_burn)
  request.proposals = [
    ProposalEntry { ..asking("new", "burn"), years: years(year, year), protected_until },
    ProposalEntry { ..asking("next", "thin"), years: years(min(end, 9999), min(end, 9999)) },
  ]

  report = decide(request)
  expect report.grants.map(grant => grant.protected_until) == [end]
  expect report.refusals[0].blocked_by == [BlockerEntry { study: "new", plots: ["A", "B"] }]
}

test "an unexplained refusal is provisional too, and waits on each undecided proposal before it" {
  request = row_too_short_for_three_burns([
    three_burns("first"),
    asking("second", "thin"),
    three_burns("third", 2060),
    three_burns("fourth"),
    three_burns("fifth", 2090),
  ])

  report = decide(request, 0)
  expect report.refusals.map(refusal => refusal.waits_on) == [[], [], ["first", "third"], []]
  expect summary.of(report).contains("""
    PROVISIONALLY REFUSED fourth: it doesn't fit, and the search reached its limit before finding why
      a higher search limit might find more that's in its way
      waits on first and third
    UNDECIDED fifth
    """)
}
