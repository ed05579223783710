import ./src/summary

const creek: [u8] = embed "examples/creek.json"

test "a grant names its plots, and a refusal its blockers" {
  report = decide(parse(creek))
  expect report.grants.map(grant => grant.study) == ["pine fire", "oak gaps"]
  expect report.grants[1] == GrantEntry {
    study: "oak gaps",
    years: Years { first: 2028, last: 2032 },
    protected_until: 2036,
    sets: [
      PlotSet {
        soil: "loam",
        trees: "oak",
        drainage: "moist",
        treated: [TreatedPlot { plot: "S2", treatment: "thin" }],
        controls: ["S1"],
      },
    ],
    undisturbed_plots_treated: 0,
    is_least_disturbing: true,
    waits_on: [],
  }

  expect report.refusals == [
    RefusalEntry {
      study: "oak nitrogen",
      reason: :blocked,
      blocked_by: [
        BlockerEntry { study: "salamanders", plots: ["S1", "S2", "S3", "S4", "S5"] },
        BlockerEntry { study: "pine fire", plots: ["S4", "S5"] },
      ],
      lists_every_blocker: true,
      would_fit_without: ["salamanders", "pine fire"],
      each_must_give_way: true,
      would_fit_dropping: [],
      lists_every_condition: true,
      waits_on: [],
    },
    RefusalEntry {
      study: "alder fire",
      reason: :no_suitable_ground,
      blocked_by: [],
      lists_every_blocker: true,
      would_fit_without: [],
      each_must_give_way: true,
      would_fit_dropping: [],
      lists_every_condition: true,
      waits_on: [],
    },
  ]
}

test "grants that come back as experiments clash with nothing, and keep their ground" {
  var request = parse(creek)
  for grant in decide(request).grants {
    request.experiments.push(ExperimentEntry {
      name: "granted {grant.study}",
      years: grant.years,
      treated: grant.sets.flat_map(set => set.treated),
      controls: grant.sets.flat_map(set => set.controls),
    })
  }

  again = decide(request)
  expect again.existing_clashes.is_empty()
  expect again.refusals[0].study == "pine fire"
  expect again.refusals[0].would_fit_without == ["granted pine fire"]
}

test "experiments that already clash are reported, and change no other decision" {
  var request = parse(creek)
  before = decide(request)
  request.experiments.push(ExperimentEntry {
    name: "spill",
    years: Years { first: 2012, last: 2012 },
    treated: [TreatedPlot { plot: "C1", treatment: "fertilize" }],
  })

  expect decide(request) == Report { ..before, existing_clashes: [("salamanders", "spill")] }
}

// Plots are 100 m squares in a row, given by their west edges and drainages, and named A, B and so
// on. Only `burn` reaches other plots, and it recovers more slowly than `thin`.
fn request_for(row: [(Int, Str)]) -> Request {
  Request {
    plots: List.filled_by(row.size, at => PlotEntry {
      name: "ABCDEFGH"[at..at + 1],
      bounds: Rectangle { west: row[at].0, south: 0, east: row[at].0 + 100, north: 100 },
      soil: "loam",
      trees: "oak",
      drainage: row[at].1,
    }),
    treatments: [
      TreatmentEntry { name: "thin", buffer_m: 0, downhill_m: 0, recovery_years: 2 },
      TreatmentEntry { name: "burn", buffer_m: 50, downhill_m: 0, recovery_years: 9 },
    ],
  }
}

fn only(year: Int) -> Years { Years { first: year, last: year } }

fn asking(treatment: Str, sets: Int = 1, year: Int = 2030) -> ProposalEntry {
  ProposalEntry { name: "new", priority: 1, years: only(year), sets, treatments: [treatment] }
}

test "all of an experiment's plots are protected until its slowest treatment has recovered" {
  var request = request_for([(0, "dry"), (500, "dry"), (1000, "dry"), (1500, "dry")])
  var treated: List<TreatedPlot> = [
    TreatedPlot { plot: "A", treatment: "thin" },
    TreatedPlot { plot: "B", treatment: "burn" },
  ]

  if each(false, true) { treated.reverse() }
  request.experiments = [
    ExperimentEntry { name: "old", years: only(2020), treated, controls: ["C"] },
  ]

  request.proposals = [asking("thin", year: 2029)]
  expect decide(request).refusals.map(refusal => refusal.blocked_by)
    == [[BlockerEntry { study: "old", plots: ["A", "B", "C"] }]]

  request.proposals = [asking("thin", sets: 2, year: 2030)]
  expect decide(request).grants.size == 1
}

test "plots that differ only in drainage don't match" {
  var request = request_for([(0, "dry"), (120, "wet")])
  request.proposals = [asking("thin")]
  expect decide(request).refusals.map(refusal => refusal.reason) == [:no_suitable_ground]

  request.plots = request_for([(0, "dry"), (120, "wet"), (240, "dry")]).plots
  expect decide(request).grants[0].sets == [
    PlotSet {
      soil: "loam",
      trees: "oak",
      drainage: "dry",
      treated: [TreatedPlot { plot: "A", treatment: "thin" }],
      controls: ["C"],
    },
  ]
}

fn watching(name: Str, plot: Str) -> ExperimentEntry {
  ExperimentEntry { name, years: only(2030), controls: [plot] }
}

test "no study is blamed if the search can't tell whether the proposal could ever fit" {
  var request = request_for(List.filled_by(6, at => (at * 120, "dry")))
  request.experiments = [watching("owls", "A")]
  request.proposals = [asking("burn", sets: 3)]
  refusal = RefusalEntry {
    study: "new",
    reason: :unexplained,
    blocked_by: [],
    lists_every_blocker: false,
    would_fit_without: [],
    each_must_give_way: true,
    would_fit_dropping: [],
    lists_every_condition: true,
    waits_on: [],
  }

  expect decide(request, 0).refusals == [refusal]
  expect decide(request).refusals
    == [RefusalEntry { ..refusal, reason: :no_suitable_ground, lists_every_blocker: true }]
}

test "a refusal that's certain but unexplained leaves later grants firm" {
  var request = request_for(List.filled_by(6, at => (at * 120, "dry")))
  request.experiments = [watching("owls", "A")]
  request.proposals = [asking("burn", sets: 3), ProposalEntry { ..asking("thin"), name: "next" }]
  report = decide(request, 0)
  expect report.refusals.map(refusal => refusal.reason) == [:unexplained]
  expect report.grants.map(grant => grant.waits_on) == [[]]
}

test "a provisional grant holds its ground like any other" {
  var request = request_for(List.filled_by(6, at => (at * 120, "dry")))
  request.proposals = [
    ProposalEntry { ..asking("burn", sets: 3), name: "first" },
    ProposalEntry { ..asking("thin", sets: 3), name: "second" },
    ProposalEntry { ..asking("thin"), name: "third" },
  ]

  report = decide(request, 0)
  expect report.grants.map(grant => (grant.study, grant.waits_on)) == [("second", ["first"])]
  expect report.refusals.map(refusal => refusal.reason) == [:undecided, :blocked]
  expect report.refusals[1].would_fit_without == ["second"]
}

test "a study isn't named for ground on which no set could go" {
  var request = request_for([(0, "dry"), (500, "dry"), (5000, "dry"), (5110, "dry")])
  for edit plot in request.plots[2..] { plot.soil = "clay" }
  request.experiments = [watching("owls", "A"), watching("moss", "C")]
  request.proposals = [asking("burn")]
  expect decide(request).refusals == [
    RefusalEntry {
      study: "new",
      reason: :blocked,
      blocked_by: [BlockerEntry { study: "owls", plots: ["A"] }],
      lists_every_blocker: true,
      would_fit_without: ["owls"],
      each_must_give_way: true,
      would_fit_dropping: [],
      lists_every_condition: true,
      waits_on: [],
    },
  ]
}

test "the manager is told if a study may have been asked to give way for nothing" {
  var request =
    request_for(List.filled_by(6, at => (at * 120, if at == 3 { "wet" } else { "dry" })))
  request.experiments = [watching("owls", "A"), watching("moss", "C")]
  request.proposals = [asking("burn", sets: 2)]
  thorough = decide(request)
  expect thorough.refusals[0].would_fit_without == ["moss"]
  expect not summary.of(thorough).contains("a higher search limit")

  hurried = decide(request, 0)
  expect hurried.refusals[0].would_fit_without == ["owls", "moss"]
  expect summary.of(hurried).contains("a higher search limit")
}

// Each letter is a 100 m plot, 10 m from the next, and names its soil. Both treatments reach the
// eight plots around them.
fn request_for_map(rows: [Str]) -> Request {
  var plots = List<PlotEntry>()
  for y, row in rows {
    for x, letter in row.char_list() {
      if letter == ' ' { continue }
      plots.push(PlotEntry {
        name: "{x}-{y}",
        bounds: Rectangle {
          west: x * 110,
          south: y * 110,
          east: x * 110 + 100,
          north: y * 110 + 100,
        },
        soil: "{letter}",
        trees: "oak",
        drainage: "dry",
      })
    }
  }

  thin = TreatmentEntry { name: "thin", buffer_m: 20, downhill_m: 0, recovery_years: 3 }
  Request { plots, treatments: [thin, TreatmentEntry { ..thin, name: "burn" }] }
}

// The stands have room for 3, 1, 2 and 0 sets of both treatments.
const four_stands: [Str] = ["a aaa   bbb  c c c  ddd", "a         b  c ccc  ddd", "a aaa  bb b"]

fn asking_for_both(sets: Int) -> ProposalEntry {
  ProposalEntry { ..asking("thin", sets), treatments: ["thin", "burn"] }
}

test "the first priority gets the sets that four small stands have room for" {
  var request = request_for_map(four_stands)
  request.proposals = [
    ProposalEntry { ..asking_for_both(6), name: "first" },
    ProposalEntry { ..asking_for_both(1), name: "last", priority: 9 },
  ]

  expect decide(request).grants.map(grant => grant.study) == ["first"]
}

fn warnings_for(request: Request) -> List<Text> {
  text = summary.of(decide(request))
  text.lines().filter(line => line.starts_with("WARNING")).map(line => copy line)
}

// Any field may have any of these, so a word is often on the map only in another field or spelling.
table Word | spelling: Str {
  peat     | "peat"
  pine     | "pine"
  capital  | "Pine"
}

type Habitats = List<(Word, Word, Word)> where it.size <= 3
data Wish { is_urgent: Bool, soils: List<Word>, trees: List<Word>, drainages: List<Word> }
type Wishes = List<Wish> where it.size <= 3

fn spelled(words: [Word]) -> List<Name> { words.map(word => word.spelling) }

test "just the words that no plot has are warned of, once each and as listed" (
  habitats: Habitats,
  wishes: Wishes,
) {
  var request = request_for(List.filled_by(habitats.size, at => (at * 120, "dry")))
  for at, (soil, trees, drainage) in habitats {
    request.plots[at] = PlotEntry {
      ..request.plots[at],
      soil: soil.spelling,
      trees: trees.spelling,
      drainage: drainage.spelling,
    }
  }

  var expected = List<Text>()
  for at, wish in wishes {
    request.proposals.push(ProposalEntry {
      ..asking("thin"),
      name: "new {at}",
      priority: if wish.is_urgent { 1 } else { 2 },
      soils: spelled(wish.soils),
      trees: spelled(wish.trees),
      drainages: spelled(wish.drainages),
    })

    for (field, accepted, on_map) in [
      ("soil", wish.soils, habitats.map(habitat => habitat.0)),
      ("trees", wish.trees, habitats.map(habitat => habitat.1)),
      ("drainage", wish.drainages, habitats.map(habitat => habitat.2)),
    ] {
      for word in accepted.filter(listed => not on_map.has(listed)) {
        expected.push_unique(
          "WARNING new {at} accepts the {field} '{word.spelling}', which no plot has"
        )
      }
    }
  }

  expect warnings_for(request) == expected
}

test "spoiled comparison plots go in the map's order, and only the printed list is shortened" {
  var request = request_for_map(["aaaaaaaaaaaa"])
  request.treatments[0].buffer_m = 5000
  others = request.plots[1..].map(plot => plot.name)
  request.experiments = [
    ExperimentEntry {
      name: "old",
      years: only(2020),
      treated: [TreatedPlot { plot: "0-0", treatment: "thin" }],
      controls: others.reversed(),
    },
  ]

  expect decide(request).spoiled_controls == [SpoiledControls { study: "old", plots: others }]
  expect warnings_for(request) == [
    "WARNING the existing experiment old reaches its own comparison plots: 1-0, 2-0, 3-0, 4-0, 5-0, 6-0, 7-0, 8-0 and 3 more",
  ]
}

test "a condition that the limit leaves in doubt isn't named" {
  // No plot is large enough, and finding that three burns wouldn't fit anyway takes a search.
  var request = request_for(List.filled_by(6, at => (at * 120, "dry")))
  request.proposals = [ProposalEntry { ..asking("burn", sets: 3), min_area_m2: 10_001 }]
  (limit, is_settled) = each((0, false), (default_work_limit, true))
  refusal = decide(request, limit).refusals[0]
  expect refusal.reason == :no_suitable_ground and refusal.would_fit_dropping.is_empty()
  expect refusal.lists_every_condition == is_settled
}

test "a provisional grant keeps its plots undisturbed too" {
  var request = request_for(List.filled_by(6, at => (at * 120, "dry")))
  request.proposals = [
    ProposalEntry { ..asking("burn", sets: 3), name: "first" },
    ProposalEntry { ..asking("thin", sets: 3), name: "second", undisturbed: true },
    ProposalEntry { ..asking("thin", year: 2000), name: "third" },
  ]

  report = decide(request, 0)
  expect report.grants.map(grant => (grant.study, grant.waits_on)) == [("second", ["first"])]
  expect report.refusals[1].would_fit_without == ["second"]
}

test "a width of 0 takes plots that share an edge or just a corner" {
  var request = request_for([(0, "dry"), (100, "dry")])
  (south, grants) = each((0, 1), (100, 1), (101, 0))
  request.plots[1].bounds = Rectangle { west: 100, south, east: 200, north: south + 100 }
  request.proposals = [ProposalEntry { ..asking("thin"), set_within_m: 0 }]
  expect decide(request).grants.size == grants
}

test "a condition's number may be as large as the largest map needs, or larger" {
  edge = 100_000_000
  var request = request_for([(-edge, "dry"), (edge - 100, "dry")])
  (width, area, grants) = each(
    (2 * edge - 200, 0, 1),
    (2 * edge - 201, 0, 0),
    (Int.max_value(), 200 * edge, 1),
    (Int.max_value(), Int.max_value(), 0),
  )

  for edit plot in request.plots {
    plot.bounds = Rectangle { ..plot.bounds, south: -edge, north: edge }
  }

  request.proposals = [ProposalEntry { ..asking("thin"), set_within_m: width, min_area_m2: area }]
  expect decide(request).grants.size == grants
}

test "many close sets don't crowd out each other's comparison plots" {
  var request = request_for_map(["aaaaaaaaaaaaaaa"; 15])
  request.treatments[0].buffer_m = 0
  request.proposals = [
    ProposalEntry { ..asking("thin", sets: 20), controls_per_set: 3, set_within_m: 250 },
  ]
  expect decide(request, 1_000_000).grants.size == 1
}

test "stands of one habitat that are too far apart to share a set are counted separately" {
  var request = request_for_map(["aaaaaa   ".repeat(12)])
  (sets, reasons): (Int, List<Reason>) = each((24, []), (25, [:no_suitable_ground]))
  request.proposals = [ProposalEntry { ..asking("thin", sets), set_within_m: 300 }]
  expect decide(request, 1_000_000).refusals.map(refusal => refusal.reason) == reasons
}

test "plots that no close set could use don't join the stands on each side" {
  var request = request_for_map(["aaaaaaaaa   a   ".repeat(10)])
  (sets, reasons): (Int, List<Reason>) = each((10, []), (11, [:no_suitable_ground]))
  request.proposals = [ProposalEntry { ..asking_for_both(sets), set_within_m: 340 }]
  expect decide(request, 1_000_000).refusals.map(refusal => refusal.reason) == reasons
}

test "a protected_until that's no later than an experiment's recovery doesn't shorten it" {
  var request = request_for([(0, "dry"), (500, "dry")])
  request.experiments = [
    ExperimentEntry {
      name: "old",
      years: only(2020),
      treated: [TreatedPlot { plot: "A", treatment: "burn" }],
      controls: ["B"],
      protected_until: each(2020, 2028),
    },
  ]

  request.proposals = [asking("thin", year: 2029)]
  expect decide(request).refusals.map(refusal => refusal.blocked_by)
    == [[BlockerEntry { study: "old", plots: ["A", "B"] }]]
}

test "a grant is protected until it has recovered, or until its year if that's later" {
  (year, protected_until, end) = each(
    (2030, 2030, 2039),
    (2030, 2038, 2039),
    (2030, 2040, 2040),
    (2030, 9999, 9999),
    (9998, 9999, 10_007),
  )

  var request = request_for([(0, "dry"), (500, "dry")])
  request.proposals = [
    ProposalEntry { ..asking("burn", year: year), protected_until },
    ProposalEntry { ..asking("thin", year: min(end, 9999)), name: "next" },
  ]

  report = decide(request)
  expect report.grants.map(grant => grant.protected_until) == [end]
  expect report.refusals[0].blocked_by == [BlockerEntry { study: "new", plots: ["A", "B"] }]
}

test "an unexplained refusal is provisional too, and waits on each undecided proposal before it" {
  var request = request_for(List.filled_by(6, at => (at * 120, "dry")))
  request.proposals = [
    ProposalEntry { ..asking("burn", sets: 3), name: "first" },
    ProposalEntry { ..asking("thin"), name: "second" },
    ProposalEntry { ..asking("burn", sets: 3, year: 2060), name: "third" },
    ProposalEntry { ..asking("burn", sets: 3), name: "fourth" },
    ProposalEntry { ..asking("burn", sets: 3, year: 2090), name: "fifth" },
  ]

  report = decide(request, 0)
  expect report.refusals.map(refusal => refusal.waits_on) == [[], [], ["first", "third"], []]
  expect summary.of(report).contains("""
    PROVISIONALLY REFUSED fourth: it doesn't fit, and the search reached its limit before finding why
      a higher search limit might find more that's in its way
      waits on first and third
    UNDECIDED fifth
    """)
}
