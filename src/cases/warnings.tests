// What the manager is warned of.

import plots {
  ExperimentEntry, Name, PlotEntry, ProposalEntry, Report, Request, SpoiledControls, TreatmentEntry,
  decide, parse,
}
import server/scenarios
import ../main { expect_report }
import ../summary
import ./parts {
  asking, burn_and_thin, creek, drawn_map, request_on, row, treating, wide_thin_and_burn, years,
}

test "experiments that already clash are reported, and change no other decision" {
  var request = parse(creek)
  before = decide(request)
  request.experiments.push(treating("spill", years(2012, 2012), "fertilize", "C1"))
  expect decide(request) == Report { ..before, existing_clashes: [("salamanders", "spill")] }
}

test "an experiment that reaches its own comparison plots gets a warning" with scenarios {
  var asked = request_on(row(["loam"; 6]), burn_and_thin)
  for at in 0..5 { asked.plots[at].drains_to = ["P{at + 2}"] }
  asked.treatments[0] = TreatmentEntry {
    name: "fertilize",
    buffer_m: 0,
    downhill_m: 120,
    recovery_years: 3,
  }

  asked.experiments = [
    treating("old nitrogen", years(2000, 2003), "fertilize", "P2", controls: [
      "P5", "P4", "P1", "P3", "P4",
    ]),
    treating("sound", years(2010, 2012), "fertilize", "P6", controls: ["P5"]),
    treating("before and after", years(2011, 2012), "thin", "P5", controls: ["P5"]),
  ]

  asked.proposals = [
    ProposalEntry { ..asking("bog", "thin"), years: years(2027, 2028), soils: ["peat"] },
  ]
  expected = """
    REFUSED bog: it wouldn't fit even in an empty forest
    WARNING the existing experiments sound and before and after already clash
    WARNING the existing experiment old nitrogen reaches its own comparison plots: P3, P4
    WARNING the existing experiment before and after reaches its own comparison plots: P5
    WARNING bog accepts the soil 'peat', which no plot has
    0 granted, 1 not granted
    """

  expect_report(asked, expected)
}

fn warnings_for(request: Request) -> List<Text> {
  text = summary.of(decide(request))
  text.lines().filter(line => line.starts_with("WARNING")).map(line => copy line)
}

test "spoiled comparison plots go in the map's order, and only the printed list is shortened" {
  var request = request_on(drawn_map(["aaaaaaaaaaaa"]), wide_thin_and_burn)
  request.treatments[0].buffer_m = 5000
  others = request.plots[1..].map(plot => plot.name)
  request.experiments = [
    ExperimentEntry {
      ..treating("old", years(2020, 2020), "thin", "0-0"),
      controls: others.reversed(),
    },
  ]

  expect decide(request).spoiled_controls == [SpoiledControls { study: "old", plots: others }]
  expect warnings_for(request) == [
    "WARNING the existing experiment old reaches its own comparison plots: 1-0, 2-0, 3-0, 4-0, 5-0, 6-0, 7-0, 8-0 and 3 more",
  ]
}

test "a soil, trees or drainage that no plot has gets a warning" with scenarios {
  var asked = parse(creek)
  asked.proposals = [
    ProposalEntry {
      ..asked.proposals[2],
      trees: ["oak", "beech"],
      soils: ["oak", "loam", "oak"],
      drainages: ["Moist", "moist"],
    },
    ProposalEntry { ..asked.proposals[0], trees: ["Pine"] },
  ]

  expected = """
    GRANTED oak gaps, 2028-2032, protected until the end of 2036
      set 1 (loam, oak, moist): thin S2; compare with S1
      treats only ground that's already disturbed
    REFUSED pine fire: it wouldn't fit even in an empty forest
    WARNING oak gaps accepts the soil 'oak', which no plot has
    WARNING oak gaps accepts the trees 'beech', which no plot has
    WARNING oak gaps accepts the drainage 'Moist', which no plot has
    WARNING pine fire accepts the trees 'Pine', which no plot has
    1 granted, 1 not granted
    """

  expect_report(asked, expected)
}

// Any field may have any of these, so a word is often on the map only in another field or spelling.
table Word | spelling: Str {
  peat     | "peat"
  pine     | "pine"
  capital  | "Pine"
}

type Habitats = List<(Word, Word, Word)> where it.size <= 3
data Wish { is_urgent: Bool, soils: List<Word>, trees: List<Word>, drainages: List<Word> }
type Wishes = List<Wish> where it.size <= 3

fn spelled(words: [Word]) -> List<Name> { words.map(word => word.spelling) }

test "just the words that no plot has are warned of, once each and as listed" (
  habitats: Habitats,
  wishes: Wishes,
) {
  var request = request_on(row(habitats.map(_ => "loam")), burn_and_thin)
  for at, (soil, trees, drainage) in habitats {
    request.plots[at] = PlotEntry {
      ..request.plots[at],
      soil: soil.spelling,
      trees: trees.spelling,
      drainage: drainage.spelling,
    }
  }

  var expected = List<Text>()
  for at, wish in wishes {
    request.proposals.push(ProposalEntry {
      ..asking("new {at}", "thin"),
      priority: if wish.is_urgent { 1 } else { 2 },
      soils: spelled(wish.soils),
      trees: spelled(wish.trees),
      drainages: spelled(wish.drainages),
    })

    for (field, accepted, on_map) in [
      ("soil", wish.soils, habitats.map(habitat => habitat.0)),
      ("trees", wish.trees, habitats.map(habitat => habitat.1)),
      ("drainage", wish.drainages, habitats.map(habitat => habitat.2)),
    ] {
      for word in accepted.filter(listed => not on_map.has(listed)) {
        expected.push_unique(
          "WARNING new {at} accepts the {field} '{word.spelling}', which no plot has"
        )
      }
    }
  }

  expect warnings_for(request) == expected
}
