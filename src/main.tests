// These tests run the real main on a simulated machine.
import server/scenarios { CommandResult, run_command }

const creek: [u8] = embed "../examples/creek.json"

fn with_tool(scene: fn()) {
  files: [(Str, [u8])] = [("creek.json", creek)]
  scenarios.run(main, autostart: false, files: files, scene)
}

test "the example is decided as the README shows" with scenarios {
  expected = """
    GRANTED pine fire, 2027-2029, protected until the end of 2035
      set 1 (sand, pine, dry): burn R5; compare with R2
      set 2 (sand, pine, dry): burn R4; compare with R1
      treats 1 undisturbed plot
    GRANTED oak gaps, 2028-2032, protected until the end of 2036
      set 1 (loam, oak, moist): thin S2; compare with S1
      treats only ground that's already disturbed
    REFUSED oak nitrogen: other studies are in the way
      blocked by salamanders at S1, S2, S3, S4, S5
      blocked by pine fire at S4, S5
      would fit without salamanders and pine fire
    REFUSED alder fire: it wouldn't fit even in an empty forest
    2 granted, 2 not granted
    """

  with_tool(() => {
    expect run_command("creek.json") == CommandResult { stdout: "{expected}\n" }
  })
}

test "--json prints the library's report" with scenarios {
  with_tool(() => {
    result = run_command("creek.json --json")
    expect result.exit_code == 0
    expect json.decode_strict<plots.Report>(result.stdout) == plots.decide(plots.parse(creek))
  })
}

test "each kind of trouble has its exit code" with scenarios {
  with_tool(() => {
    expect run_command("-", input: `{"plots": [], "treatments": []}`)
      == CommandResult { stdout: "0 granted, 0 not granted\n" }
    expect run_command("-", input: `{"plots": [], "treatment": []}`) == CommandResult {
      exit_code: 1,
      stderr: "plots: line 1: treatment isn't allowed here. Did you mean treatments?\n",
    }

    expect run_command("-", input: creek.utf8_lossy().replace(`["burn"]`, `["mow"]`))
      == CommandResult {
        exit_code: 1,
        stderr: "plots: 'pine fire' names the treatment 'mow', which isn't listed\n",
      }

    expect run_command("none")
      == CommandResult { exit_code: 2, stderr: "plots: \"none\": no such file or folder\n" }
    expect run_command("creek.json --search-limit -1").exit_code == 2

    hurried = run_command("creek.json --search-limit 0")
    expect hurried.exit_code == 3 and hurried.stdout.contains("UNDECIDED alder fire")
  })
}

test "a refusal that's certain but unexplained isn't undecided" with scenarios {
  var asked = plots.parse(creek)
  asked.experiments.push(plots.ExperimentEntry {
    name: "frogs",
    years: asked.proposals[3].years,
    controls: ["C1"],
  })

  asked.proposals = [asked.proposals[3]]
  expected = """
    REFUSED alder fire: it doesn't fit, and the search reached its limit before finding why
      a higher search limit might find more that's in its way
    0 granted, 1 not granted
    """

  with_tool(() => {
    expect run_command("- --search-limit 0", input: json.encode(asked))
      == CommandResult { stdout: "{expected}\n" }
  })
}

// Plots P1, P2 and so on are 100 m squares, 10 m apart. Only `burn` reaches the next one.
fn request_for_row(soils: [Str]) -> plots.Request {
  plots.Request {
    plots: List.filled_by(soils.size, at => plots.PlotEntry {
      name: "P{at + 1}",
      bounds: plots.Rectangle { west: at * 110, south: 0, east: at * 110 + 100, north: 100 },
      soil: soils[at],
      trees: "oak",
      drainage: "dry",
    }),
    treatments: [
      plots.TreatmentEntry { name: "burn", buffer_m: 10, downhill_m: 0, recovery_years: 5 },
      plots.TreatmentEntry { name: "thin", buffer_m: 0, downhill_m: 0, recovery_years: 2 },
    ],
  }
}

fn years(first: Int, last: Int) -> plots.Years { plots.Years { first, last } }

// "fire" fits, but a search with no work to spare can't tell, and "gaps" takes a plot that it
// needs.
fn fire_and_gaps() -> plots.Request {
  fire = plots.ProposalEntry {
    name: "fire",
    priority: 1,
    years: years(2027, 2029),
    sets: 2,
    treatments: ["burn"],
  }

  gaps = plots.ProposalEntry { ..fire, name: "gaps", priority: 2, sets: 1, treatments: ["thin"] }
  plots.Request {
    ..request_for_row(["clay", "clay", "loam", "clay", "loam", "loam"]),
    proposals: [fire, gaps],
  }
}

test "a grant that's decided after an undecided proposal is provisional" with scenarios {
  expected = """
    PROVISIONAL gaps, 2027-2029, protected until the end of 2031
      set 1 (clay, oak, dry): thin P1; compare with P2
      treats 1 undisturbed plot
      waits on fire
    UNDECIDED fire: the search reached its limit, so it holds no plots
      a higher search limit might find more that's in its way
    0 granted, 1 provisional, 1 not granted
    """

  with_tool(() => {
    expect run_command("- --search-limit 0", input: json.encode(fire_and_gaps()))
      == CommandResult { exit_code: 3, stdout: "{expected}\n" }
  })
}

test "it waits on each that came before it, whatever their years" with scenarios {
  var asked = fire_and_gaps()
  fire = asked.proposals[0]
  gaps = asked.proposals[1]
  asked.proposals = [
    plots.ProposalEntry { ..gaps, name: "late gaps", priority: 4, years: years(2050, 2051) },
    plots.ProposalEntry { ..fire, name: "early fire", priority: 3, years: years(2015, 2016) },
    plots.ProposalEntry { ..gaps, name: "first gaps", priority: 1, years: years(2070, 2071) },
    fire,
    gaps,
  ]

  expected = """
    GRANTED first gaps, 2070-2071, protected until the end of 2073
      set 1 (clay, oak, dry): thin P1; compare with P2
      treats 1 undisturbed plot
    PROVISIONAL gaps, 2027-2029, protected until the end of 2031
      set 1 (clay, oak, dry): thin P1; compare with P2
      treats 1 undisturbed plot
      waits on fire
    PROVISIONAL late gaps, 2050-2051, protected until the end of 2053
      set 1 (clay, oak, dry): thin P1; compare with P2
      treats only ground that's already disturbed
      waits on fire and early fire
    UNDECIDED fire: the search reached its limit, so it holds no plots
      a higher search limit might find more that's in its way
    UNDECIDED early fire: the search reached its limit, so it holds no plots
      a higher search limit might find more that's in its way
    1 granted, 2 provisional, 2 not granted
    """

  with_tool(() => {
    expect run_command("- --search-limit 0", input: json.encode(asked))
      == CommandResult { exit_code: 3, stdout: "{expected}\n" }
  })
}

test "an experiment with no plots is refused" with scenarios {
  var asked = plots.parse(creek)
  asked.experiments[0].controls = []
  asked.proposals = [plots.ProposalEntry { ..asked.proposals[1], sets: 1 }]
  with_tool(() => {
    expect run_command("-", input: json.encode(asked))
      == CommandResult { exit_code: 1, stderr: "plots: 'salamanders' has no plots\n" }
  })
}

test "a soil, trees or drainage that no plot has gets a warning" with scenarios {
  var asked = plots.parse(creek)
  asked.proposals = [
    plots.ProposalEntry {
      ..asked.proposals[2],
      trees: ["oak", "beech"],
      soils: ["oak", "loam", "oak"],
      drainages: ["Moist", "moist"],
    },
    plots.ProposalEntry { ..asked.proposals[0], trees: ["Pine"] },
  ]

  expected = """
    GRANTED oak gaps, 2028-2032, protected until the end of 2036
      set 1 (loam, oak, moist): thin S2; compare with S1
      treats only ground that's already disturbed
    REFUSED pine fire: it wouldn't fit even in an empty forest
    WARNING oak gaps accepts the soil 'oak', which no plot has
    WARNING oak gaps accepts the trees 'beech', which no plot has
    WARNING oak gaps accepts the drainage 'Moist', which no plot has
    WARNING pine fire accepts the trees 'Pine', which no plot has
    1 granted, 1 not granted
    """

  with_tool(() => {
    expect run_command("-", input: json.encode(asked)) == CommandResult { stdout: "{expected}\n" }
  })
}

fn treating(name: Str, during: plots.Years, treatment: Str, plot: Str) -> plots.ExperimentEntry {
  plots.ExperimentEntry { name, years: during, treated: [plots.TreatedPlot { plot, treatment }] }
}

test "an experiment that reaches its own comparison plots gets a warning" with scenarios {
  var asked = request_for_row(["loam"; 6])
  for at in 0..5 { asked.plots[at].drains_to = ["P{at + 2}"] }
  asked.treatments[0] = plots.TreatmentEntry {
    name: "fertilize",
    buffer_m: 0,
    downhill_m: 120,
    recovery_years: 3,
  }

  asked.experiments = [
    plots.ExperimentEntry {
      ..treating("old nitrogen", years(2000, 2003), "fertilize", "P2"),
      controls: ["P5", "P4", "P1", "P3", "P4"],
    },
    plots.ExperimentEntry {
      ..treating("sound", years(2010, 2012), "fertilize", "P6"),
      controls: ["P5"],
    },
    plots.ExperimentEntry {
      ..treating("before and after", years(2011, 2012), "thin", "P5"),
      controls: ["P5"],
    },
  ]

  asked.proposals = [
    plots.ProposalEntry {
      name: "bog",
      priority: 1,
      years: years(2027, 2028),
      sets: 1,
      treatments: ["thin"],
      soils: ["peat"],
    },
  ]

  expected = """
    REFUSED bog: it wouldn't fit even in an empty forest
    WARNING the existing experiments sound and before and after already clash
    WARNING the existing experiment old nitrogen reaches its own comparison plots: P3, P4
    WARNING the existing experiment before and after reaches its own comparison plots: P5
    WARNING bog accepts the soil 'peat', which no plot has
    0 granted, 1 not granted
    """

  with_tool(() => {
    expect run_command("-", input: json.encode(asked)) == CommandResult { stdout: "{expected}\n" }
  })
}

const provisional_report: [u8] = embed "golden/provisional.json"

test "--json has what a grant waits on, and ends with the warnings" with scenarios {
  var asked = fire_and_gaps()
  asked.proposals[1].drainages = ["dry", "wet"]
  asked.experiments = [
    plots.ExperimentEntry {
      ..treating("old burn", years(1990, 1991), "burn", "P2"),
      controls: ["P3", "P5", "P1"],
    },
  ]

  with_tool(() => {
    expect run_command("- --json --search-limit 0", input: json.encode(asked))
      == CommandResult { exit_code: 3, stdout: provisional_report.utf8_lossy() }
  })
}

test "a negative number in a condition is refused by its name" with scenarios {
  field = each("set_within_m", "min_area_m2")
  input = json.encode(fire_and_gaps()).replace(`"sets":2`, "\"sets\":2,\"{field}\":-1")
  with_tool(() => {
    expect run_command("-", input: input) == CommandResult {
      exit_code: 1,
      stderr: "plots: \"proposals[0].{field}\": must be at least 0\n",
    }
  })
}

// A 20 m square.
fn small_plot(
  name: Str,
  west: Int,
  south: Int = 0,
  soil: Str = "loam",
  trees: Str = "oak",
  drains_to: Str? = none,
  disturbed: Bool = false,
) -> plots.PlotEntry {
  plots.PlotEntry {
    name,
    bounds: plots.Rectangle { west, south, east: west + 20, north: south + 20 },
    soil,
    trees,
    drainage: "dry",
    drains_to: if drains_to is some(next) { [next] } else { [] },
    disturbed,
  }
}

// Gives the proposals their priorities in the order listed.
fn request_on(map: [plots.PlotEntry], proposals: [plots.ProposalEntry]) -> plots.Request {
  plots.Request {
    plots: map,
    treatments: [
      plots.TreatmentEntry { name: "fertilize", buffer_m: 10, downhill_m: 200, recovery_years: 2 },
      plots.TreatmentEntry { name: "thin", buffer_m: 5, downhill_m: 0, recovery_years: 2 },
    ],
    proposals: List.filled_by(proposals.size, at => plots.ProposalEntry {
      ..proposals[at],
      priority: at + 1,
    }),
  }
}

fn asking(name: Str, treatment: Str = "fertilize", first: Int = 2027) -> plots.ProposalEntry {
  plots.ProposalEntry {
    name,
    priority: 1,
    years: years(first, first + 2),
    sets: 1,
    treatments: [treatment],
  }
}

fn expect_report(asked: plots.Request, expected: Str) {
  with_tool(() => {
    expect run_command("-", input: json.encode(asked)) == CommandResult { stdout: "{expected}\n" }
  })
}

test "independent replicates are out of each other's reach, in any habitat" with scenarios {
  map = [
    small_plot("A1", 0, soil: "clay"),
    small_plot("A2", 50, soil: "clay", disturbed: true),
    small_plot("B1", 80, disturbed: true),
    small_plot("B2", 130, drains_to: "B3"),
    small_plot("B3", 180),
    small_plot("R1", 0, 500, trees: "pine", drains_to: "R2"),
    small_plot("R2", 50, 500, trees: "pine", drains_to: "R3"),
    small_plot("R3", 100, 500, trees: "pine", drains_to: "R4"),
    small_plot("R4", 150, 500, trees: "pine"),
  ]

  proposals = [
    plots.ProposalEntry { ..asking("oak nitrogen"), sets: 2, trees: ["oak"], independent: true },
    plots.ProposalEntry { ..asking("pine nitrogen"), sets: 2, trees: ["pine"], independent: true },
  ]

  expected = """
    GRANTED oak nitrogen, 2027-2029, protected until the end of 2031
      set 1 (clay, oak, dry): fertilize A2; compare with A1
      set 2 (loam, oak, dry): fertilize B3; compare with B2
      treats 1 undisturbed plot
    REFUSED pine nitrogen: it wouldn't fit even in an empty forest
      would fit if it dropped independent
    1 granted, 1 not granted
    """

  expect_report(request_on(map, proposals), expected)
}

test "an undisturbed grant's plots may be treated afterward, but not beforehand" with scenarios {
  map = [small_plot("P1", 0, drains_to: "P2"), small_plot("P2", 50)]
  proposals = [
    plots.ProposalEntry { ..asking("old growth", first: 2040), undisturbed: true },
    asking("early"),
    asking("late", first: 2045),
  ]

  expected = """
    GRANTED old growth, 2040-2042, protected until the end of 2044
      set 1 (loam, oak, dry): fertilize P2; compare with P1
      treats 1 undisturbed plot
    GRANTED late, 2045-2047, protected until the end of 2049
      set 1 (loam, oak, dry): fertilize P2; compare with P1
      treats only ground that's already disturbed
    REFUSED early: other studies are in the way
      blocked by old growth at P2
      would fit without old growth
    2 granted, 1 not granted
    """

  expect_report(request_on(map, proposals), expected)
}

test "a study that treated a plot long ago blocks one that needs it undisturbed" with scenarios {
  map = [small_plot("P1", 0, drains_to: "P2"), small_plot("P2", 50), small_plot("P3", 80)]
  proposals = [
    plots.ProposalEntry { ..asking("old growth", first: 2040), undisturbed: true },
    asking("early"),
    plots.ProposalEntry { ..asking("second look", first: 2060), undisturbed: true },
  ]

  var asked = request_on(map, proposals)
  asked.experiments = [
    plots.ExperimentEntry {
      ..treating("old nitrogen", years(1990, 1992), "fertilize", "P3"),
      controls: ["P1"],
    },
  ]

  expected = """
    GRANTED old growth, 2040-2042, protected until the end of 2044
      set 1 (loam, oak, dry): fertilize P2; compare with P1
      treats 1 undisturbed plot
    GRANTED early, 2027-2029, protected until the end of 2031
      set 1 (loam, oak, dry): fertilize P3; compare with P1
      treats only ground that's already disturbed
    REFUSED second look: other studies are in the way
      blocked by old nitrogen at P3
      blocked by old growth at P2
      blocked by early at P3
      would fit without old growth
      would fit if it dropped undisturbed
    2 granted, 1 not granted
    """

  expect_report(asked, expected)
}

test "every two plots in a set are close enough, even two comparison plots" with scenarios {
  map = [small_plot("P1", 26, 26, disturbed: true), small_plot("P2", 0), small_plot("P3", 50, 60)]
  proposals = [
    plots.ProposalEntry { ..asking("touching", "thin"), set_within_m: 0 },
    plots.ProposalEntry { ..asking("tight", "thin"), controls_per_set: 2, set_within_m: 49 },
    plots.ProposalEntry { ..asking("close", "thin"), controls_per_set: 2, set_within_m: 50 },
  ]

  expected = """
    GRANTED close, 2027-2029, protected until the end of 2031
      set 1 (loam, oak, dry): thin P1; compare with P2, P3
      treats only ground that's already disturbed
    REFUSED touching: it wouldn't fit even in an empty forest
      would fit if it dropped set_within_m
    REFUSED tight: it wouldn't fit even in an empty forest
      would fit if it dropped set_within_m
    1 granted, 2 not granted
    """

  expect_report(request_on(map, proposals), expected)
}

test "a set leaves its nearest comparison plot to one that has no other" with scenarios {
  map = [
    small_plot("P1", 0),
    small_plot("P2", 60, disturbed: true),
    small_plot("P3", 90),
    small_plot("P4", 150, disturbed: true),
    small_plot("P5", 900, disturbed: true),
  ]

  proposals = [plots.ProposalEntry { ..asking("gaps", "thin"), sets: 2, set_within_m: 40 }]
  expected = """
    GRANTED gaps, 2027-2029, protected until the end of 2031
      set 1 (loam, oak, dry): thin P2; compare with P1
      set 2 (loam, oak, dry): thin P4; compare with P3
      treats only ground that's already disturbed
    1 granted, 0 not granted
    """

  expect_report(request_on(map, proposals), expected)
}

test "a refusal names each condition that would be enough to drop by itself" with scenarios {
  var map = [
    small_plot("P1", 0, drains_to: "P2"),
    small_plot("P2", 100),
    small_plot("P3", 140, disturbed: true),
  ]
  map[0].bounds = plots.Rectangle { west: 0, south: 0, east: 25, north: 16 }
  map[2].bounds = plots.Rectangle { west: 140, south: 0, east: 159, north: 21 }
  proposals = [
    plots.ProposalEntry {
      ..asking("either"),
      min_area_m2: 400,
      set_within_m: 20,
      independent: true,
    },
    plots.ProposalEntry { ..asking("neither"), min_area_m2: 401, set_within_m: 19 },
    plots.ProposalEntry { ..asking("large"), min_area_m2: 400 },
  ]

  expected = """
    GRANTED large, 2027-2029, protected until the end of 2031
      set 1 (loam, oak, dry): fertilize P2; compare with P1
      treats 1 undisturbed plot
    REFUSED either: it wouldn't fit even in an empty forest
      would fit if it dropped set_within_m or min_area_m2
    REFUSED neither: it wouldn't fit even in an empty forest
    1 granted, 2 not granted
    """

  expect_report(request_on(map, proposals), expected)
}

const conditions_report: [u8] = embed "golden/conditions.json"

test "--json has each refusal's conditions to drop" with scenarios {
  map = [
    small_plot("P1", 0, drains_to: "P2"),
    small_plot("P2", 50),
    small_plot("R1", 0, 500, trees: "pine"),
    small_plot("R2", 50, 500, trees: "pine", disturbed: true),
  ]

  proposals = [
    plots.ProposalEntry {
      ..asking("all four"),
      independent: true,
      undisturbed: true,
      set_within_m: 30,
      min_area_m2: 400,
    },
    plots.ProposalEntry { ..asking("old pines"), trees: ["pine"], undisturbed: true },
    plots.ProposalEntry { ..asking("plain", first: 2028), trees: ["oak"] },
  ]

  with_tool(() => {
    expect run_command("- --json", input: json.encode(request_on(map, proposals)))
      == CommandResult { stdout: conditions_report.utf8_lossy() }
  })
}

// A burn reaches 15 m, feeding only reaches downhill, and thinning reaches no other plot.
fn request_with_fire(map: [plots.PlotEntry], proposals: [plots.ProposalEntry]) -> plots.Request {
  plots.Request {
    ..request_on(map, proposals),
    treatments: [
      plots.TreatmentEntry { name: "burn", buffer_m: 15, downhill_m: 0, recovery_years: 2 },
      plots.TreatmentEntry { name: "feed", buffer_m: 0, downhill_m: 100, recovery_years: 1 },
      plots.TreatmentEntry { name: "thin", buffer_m: 0, downhill_m: 0, recovery_years: 1 },
    ],
  }
}

fn loam_pair() -> List<plots.PlotEntry> {
  [small_plot("P1", 0, disturbed: true), small_plot("P2", 200)]
}

test "no grant reaches an experiment's plots through the year that it gives" with scenarios {
  map = loam_pair() + [small_plot("W1", 30, soil: "peat"), small_plot("W2", 230, soil: "peat")]
  proposals = [
    plots.ProposalEntry { ..asking("early fire", "burn", 2030), soils: ["loam"] },
    plots.ProposalEntry { ..asking("late fire", "burn", 2031), soils: ["loam"] },
  ]

  var asked = request_with_fire(map, proposals)
  asked.experiments = [
    plots.ExperimentEntry {
      name: "salamanders",
      years: years(2015, 2020),
      controls: ["W1", "W2"],
      protected_until: 2030,
    },
  ]

  expected = """
    GRANTED late fire, 2031-2033, protected until the end of 2035
      set 1 (loam, oak, dry): burn P1; compare with P2
      treats only ground that's already disturbed
    REFUSED early fire: other studies are in the way
      blocked by salamanders at P1, P2
      would fit without salamanders
    1 granted, 1 not granted
    """

  expect_report(asked, expected)
}

test "experiments clash if one reaches a plot that the other still has protected" with scenarios {
  var asked = request_with_fire(loam_pair() + [small_plot("P3", 230), small_plot("P4", 400)], [])
  asked.experiments = [
    plots.ExperimentEntry {
      ..treating("old gaps", years(2010, 2012), "thin", "P1"),
      controls: ["P2"],
      protected_until: 2030,
    },
    plots.ExperimentEntry {
      ..treating("ridge fire", years(2025, 2027), "burn", "P3"),
      controls: ["P4"],
    },
  ]

  expected = """
    WARNING the existing experiments old gaps and ridge fire already clash
    0 granted, 0 not granted
    """

  expect_report(asked, expected)
}

fn long_fire() -> plots.ProposalEntry {
  plots.ProposalEntry { ..asking("fire", "burn"), soils: ["loam"], protected_until: 2040 }
}

test "a neighbor may begin once a burn has recovered, while it's still protected" with scenarios {
  clay = [small_plot("Q1", 30, soil: "clay", disturbed: true), small_plot("Q2", 100, soil: "clay")]
  gaps = plots.ProposalEntry { ..asking("gaps", "thin", 2032), soils: ["clay"] }
  expected = """
    GRANTED fire, 2027-2029, protected until the end of 2040
      set 1 (loam, oak, dry): burn P1; compare with P2
      treats only ground that's already disturbed
    GRANTED gaps, 2032-2034, protected until the end of 2035
      set 1 (clay, oak, dry): thin Q1; compare with Q2
      treats only ground that's already disturbed
    2 granted, 0 not granted
    """

  expect_report(request_with_fire(loam_pair() + clay, [long_fire(), gaps]), expected)
}

test "a grant holds its plots through the year that it gives, and no longer" with scenarios {
  proposals = [long_fire(), asking("too soon", "thin", 2040), asking("next", "thin", 2041)]
  expected = """
    GRANTED fire, 2027-2029, protected until the end of 2040
      set 1 (loam, oak, dry): burn P1; compare with P2
      treats only ground that's already disturbed
    GRANTED next, 2041-2043, protected until the end of 2044
      set 1 (loam, oak, dry): thin P1; compare with P2
      treats only ground that's already disturbed
    REFUSED too soon: other studies are in the way
      blocked by fire at P1, P2
      would fit without fire
    2 granted, 1 not granted
    """

  expect_report(request_with_fire(loam_pair(), proposals), expected)
}

test "runoff is kept from a comparison plot that's still protected" with scenarios {
  clay = [
    small_plot("Q1", 300, soil: "clay", drains_to: "P2", disturbed: true),
    small_plot("Q2", 600, soil: "clay"),
  ]

  nitrogen = plots.ProposalEntry { ..asking("nitrogen", "feed", 2035), soils: ["clay"] }
  expected = """
    GRANTED fire, 2027-2029, protected until the end of 2040
      set 1 (loam, oak, dry): burn P1; compare with P2
      treats only ground that's already disturbed
    GRANTED nitrogen, 2035-2037, protected until the end of 2038
      set 1 (clay, oak, dry): feed Q2; compare with Q1
      treats 1 undisturbed plot
    2 granted, 0 not granted
    """

  expect_report(request_with_fire(loam_pair() + clay, [long_fire(), nitrogen]), expected)
}

const protection_report: [u8] = embed "golden/protection.json"

test "a proposal gets all of its years or none, even if it drops a condition" with scenarios {
  proposals = [
    asking("future", "thin", 2040),
    plots.ProposalEntry { ..asking("long watch", "thin"), protected_until: 2040, min_area_m2: 400 },
    plots.ProposalEntry { ..asking("shorter watch", "thin"), protected_until: 2039 },
  ]

  with_tool(() => {
    expect run_command("- --json", input: json.encode(request_with_fire(loam_pair(), proposals)))
      == CommandResult { stdout: protection_report.utf8_lossy() }
  })
}

fn creek_protecting(study: Str, until: Str) -> Text {
  creek.utf8_lossy().replace("\"{study}\",", "\"{study}\", \"protected_until\": {until},")
}

test "a protected_until of null changes nothing" with scenarios {
  input = creek_protecting(each("salamanders", "pine fire"), "null")
  expect input.contains("protected_until")
  with_tool(() => {
    expect run_command("-", input: input) == run_command("creek.json")
  })
}

test "a protected_until that isn't a year is refused by its name" with scenarios {
  (study, list) = each(("salamanders", "experiments"), ("pine fire", "proposals"))
  until = each("0", "-1", "10000", "99999999999999999999", "2040.5", `"2040"`, "true", "[2040]")
  with_tool(() => {
    result = run_command("-", input: creek_protecting(study, until))
    expect result.exit_code == 1 and result.stdout.is_empty()
    expect result.stderr.contains("{list}[0].protected_until")
  })
}

test "a grant looks just as hard for disturbed ground at the lowest limit" with scenarios {
  var asked = request_for_row(["clay", "loam", "clay", "clay", "loam"])
  for edit plot in asked.plots[3..] { plot.disturbed = true }
  asked.proposals = [plots.ProposalEntry { ..asking("fire"), treatments: ["burn", "thin"] }]
  expected = """
    GRANTED fire, 2027-2029, protected until the end of 2034
      set 1 (clay, oak, dry): burn P1, thin P4; compare with P3
      treats 1 undisturbed plot
    1 granted, 0 not granted
    """

  with_tool(() => {
    expect run_command("- --search-limit 0", input: json.encode(asked))
      == CommandResult { stdout: "{expected}\n" }
  })
}

// The owls' study compared with A, and a burn recovers in three years.
fn after_the_owls(protected_until: plots.Year, proposals: [plots.ProposalEntry]) -> plots.Request {
  plots.Request {
    ..request_on([small_plot("A", 0, disturbed: true), small_plot("B", 120)], proposals),
    treatments: [
      plots.TreatmentEntry { name: "burn", buffer_m: 30, downhill_m: 0, recovery_years: 3 },
    ],
    experiments: [
      plots.ExperimentEntry {
        name: "owls",
        years: years(2010, 2020),
        controls: ["A"],
        protected_until,
      },
    ],
  }
}

test "a protected_until before its study's last year is refused, with both names" with scenarios {
  embers = plots.ProposalEntry { ..asking("embers", "burn"), protected_until: 2028 }
  with_tool(() => {
    expect run_command("-", input: json.encode(after_the_owls(204, [asking("fire", "burn")])))
      == CommandResult {
        exit_code: 1,
        stderr: "plots: 'owls' has a protected_until of 204, before its last year, 2020\n",
      }

    expect run_command("-", input: json.encode(after_the_owls(2020, [embers]))) == CommandResult {
      exit_code: 1,
      stderr: "plots: 'embers' has a protected_until of 2028, before its last year, 2029\n",
    }
  })
}

test "its last year, or one in its recovery, is accepted and shortens nothing" with scenarios {
  proposals = [
    plots.ProposalEntry { ..asking("fire", "burn"), protected_until: 2029 },
    asking("soon", "burn", 2032),
    plots.ProposalEntry { ..asking("later", "burn", 2033), protected_until: 2036 },
  ]

  expected = """
    GRANTED fire, 2027-2029, protected until the end of 2032
      set 1 (loam, oak, dry): burn A; compare with B
      treats only ground that's already disturbed
    GRANTED later, 2033-2035, protected until the end of 2038
      set 1 (loam, oak, dry): burn A; compare with B
      treats only ground that's already disturbed
    REFUSED soon: other studies are in the way
      blocked by fire at A, B
      would fit without fire
    2 granted, 1 not granted
    """

  expect_report(after_the_owls(2020, proposals), expected)
}

fn thinning(name: Str, trees: Str, priority: Int, first: Int = 2027) -> plots.ProposalEntry {
  plots.ProposalEntry { ..asking(name, "thin", first), trees: [trees], priority }
}

// "fire" is second in priority, and is undecided at limit 0. Far from its oaks, the pines and the
// ashes each have room for one set.
fn beside_an_undecided_fire(others: [plots.ProposalEntry]) -> plots.Request {
  var asked = fire_and_gaps()
  asked.plots.extend([
    small_plot("R1", 0, 1000, trees: "pine", disturbed: true),
    small_plot("R2", 300, 1000, trees: "pine"),
    small_plot("S1", 0, 2000, trees: "ash", disturbed: true),
    small_plot("S2", 300, 2000, trees: "ash"),
  ])

  asked.proposals = [
    plots.ProposalEntry { ..asked.proposals[0], priority: 2, trees: ["oak"] },
    thinning("ash gaps", "ash", 4),
    thinning("ash seedlings", "ash", 5, 2028),
    plots.ProposalEntry { ..thinning("wide ash", "ash", 6), sets: 2 },
  ]

  asked.proposals.extend(others)
  asked
}

test "a refusal after a provisional grant is provisional, whoever blocks it" with scenarios {
  asked = beside_an_undecided_fire([
    thinning("pine gaps", "pine", 1),
    thinning("pine seedlings", "pine", 3, 2028),
    thinning("pine litter", "pine", 7, 2029),
  ])

  expected = """
    GRANTED pine gaps, 2027-2029, protected until the end of 2031
      set 1 (loam, pine, dry): thin R1; compare with R2
      treats only ground that's already disturbed
    PROVISIONAL ash gaps, 2027-2029, protected until the end of 2031
      set 1 (loam, ash, dry): thin S1; compare with S2
      treats only ground that's already disturbed
      waits on fire
    UNDECIDED fire: the search reached its limit, so it holds no plots
      a higher search limit might find more that's in its way
    REFUSED pine seedlings: other studies are in the way
      blocked by pine gaps at R1, R2
      would fit without pine gaps
    PROVISIONALLY REFUSED ash seedlings: other studies are in the way
      blocked by ash gaps at S1, S2
      would fit without ash gaps
      waits on fire
    REFUSED wide ash: it wouldn't fit even in an empty forest
    PROVISIONALLY REFUSED pine litter: other studies are in the way
      blocked by pine gaps at R1, R2
      would fit without pine gaps
      waits on fire
    1 granted, 1 provisional, 5 not granted
    """

  with_tool(() => {
    expect run_command("- --search-limit 0", input: json.encode(asked))
      == CommandResult { exit_code: 3, stdout: "{expected}\n" }
  })
}

const provisional_refusals: [u8] = embed "golden/provisional_refusals.json"

test "--json ends each refusal with those that it waits on" with scenarios {
  with_tool(() => {
    expect run_command(
      "- --json --search-limit 0",
      input: json.encode(beside_an_undecided_fire([])),
    ) == CommandResult { exit_code: 3, stdout: provisional_refusals.utf8_lossy() }
  })
}
