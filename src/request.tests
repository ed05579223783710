const sample = """
  \{"plots": [
    \{"name": "A", "bounds": \{"west": 0, "south": 1, "east": 10, "north": 11},
     "soil": "loam", "trees": "oak", "drainage": "good", "drains_to": ["B"], "disturbed": true},
    \{"name": "B", "bounds": \{"west": 10, "south": 1, "east": 20, "north": 11},
     "soil": "clay", "trees": "ash", "drainage": "poor"}],
   "treatments": [
    \{"name": "thin", "buffer_m": 1, "downhill_m": 2, "recovery_years": 3},
    \{"name": "burn", "buffer_m": 4, "downhill_m": 5, "recovery_years": 6}],
   "experiments": [\{"name": "old", "years": \{"first": 2020, "last": 2022},
     "treated": [\{"plot": "B", "treatment": "burn"}], "controls": ["A"]}],
   "proposals": [\{"name": "new", "priority": 7, "years": \{"first": 2030, "last": 2031}, "sets": 8,
     "treatments": ["burn", "thin"], "controls_per_set": 9,
     "soils": ["loam"], "trees": ["oak"], "drainages": ["good"]}]}
  """

fn resolve_with(before: Str, after: Str) -> Resolved {
  json.decode_strict<Request>(sample.replace(before, after)).resolve()
}

test "every field gets to the rules" {
  resolved = json.decode_strict<Request>(sample).resolve()
  expect resolved.forest.plots[0] == Plot {
    name: "A",
    bounds: Rectangle { west: 0, south: 1, east: 10, north: 11 },
    habitat: Habitat { soil: "loam", trees: "oak", drainage: "good" },
    drains_to: [1],
    is_disturbed: true,
  }

  expect not resolved.forest.plots[1].is_disturbed
  expect resolved.forest.treatments[1]
    == Treatment { name: "burn", buffer_m: 4, downhill_m: 5, recovery_years: 6 }

  burned = Booking {
    plot: 1,
    treatment: 1,
    years: Years { first: 2020, last: 2022 },
    protected_until: 2028,
  }

  expect resolved.experiments
    == [Study { name: "old", bookings: [burned, Booking { ..burned, plot: 0, treatment: none }] }]
  expect resolved.proposals == [
    Proposal {
      name: "new",
      priority: 7,
      years: Years { first: 2030, last: 2031 },
      sets: 8,
      treatments: [1, 0],
      controls_per_set: 9,
      soils: ["loam"],
      trees: ["oak"],
      drainages: ["good"],
    },
  ]
}

test "a name that isn't listed is refused, wherever it's used" {
  expect resolve_with(`["B"]`, `["C"]`) fails Invalid.unknown_name(:plot, "C", "A")
  expect resolve_with(`["A"]`, `["a"]`) fails Invalid.unknown_name(:plot, "a", "old")
  expect resolve_with(`"plot": "B"`, `"plot": "C"`) fails Invalid.unknown_name(:plot, "C", "old")
  expect resolve_with(`"treatment": "burn"`, `"treatment": "mow"`) fails Invalid.unknown_name(
    :treatment,
    "mow",
    "old",
  )
  expect resolve_with(`"thin"]`, `"mow"]`) fails Invalid.unknown_name(:treatment, "mow", "new")
}

test "a name can't be used twice, even by an experiment and a proposal" {
  expect resolve_with(`"name": "B"`, `"name": "A"`) fails Invalid.repeated_name(:plot, "A")
  expect resolve_with(`"name": "thin"`, `"name": "burn"`) fails Invalid.repeated_name(
    :treatment,
    "burn",
  )
  expect resolve_with(`"new"`, `"old"`) fails Invalid.repeated_name(:study, "old")
}

test "plots can't overlap" {
  expect resolve_with(`"west": 10`, `"west": 9`) fails Invalid.overlapping_plots("A", "B")
}

test "an experiment needs a plot, which may be of either kind" {
  var request = json.decode_strict<Request>(sample)
  whole = copy request.experiments[0]
  request.experiments = [
    each(ExperimentEntry { ..whole, treated: [] }, ExperimentEntry { ..whole, controls: [] }),
  ]
  expect request.resolve().experiments[0].bookings.size == 1

  request.experiments.push(ExperimentEntry { name: "empty", years: whole.years })
  expect request.resolve() fails Invalid.no_plots("empty")
}

test "a proposal needs treatments, each listed once" {
  expect resolve_with(`["burn", "thin"]`, "[]") fails Invalid.no_treatments("new")
  expect resolve_with(`"thin"]`, `"burn"]`) fails Invalid.repeated_treatment("new", "burn")
}

test "a value out of range, or a field that's missing or misspelled, is refused" {
  (before, after) = each(
    (`"last": 2031`, `"last": 2029`),
    (`"east": 20`, `"east": 10`),
    (`"sets": 8`, `"sets": 0`),
    (`"buffer_m": 4`, `"buffer_m": -4`),
    (`"downhill_m": 5,`, ""),
    (`"drains_to"`, `"drain_to"`),
    (`"clay"`, `" "`),
  )

  expect resolve_with(before, after) fails json.Error { .. }
}
