// These tests run the real main on a simulated machine.

import plots {
  ExperimentEntry, PlotEntry, ProposalEntry, Rectangle, Report, Request, TreatmentEntry,
}
import server/scenarios { CommandResult, run_command }
import ./cases/parts {
  asking, burn_and_thin, creek, ranked, request_on, row, small_plot, treating, years,
}

fn with_tool(scene: fn()) {
  files: [(Str, [u8])] = [("creek.json", creek)]
  scenarios.run(main, autostart: false, files: files, scene)
}

// The command prints just these lines for the request.
fn expect_report(asked: Request, expected: Str, options: Str = "", exit_code: Int = 0) {
  with_tool(() => {
    expect run_command("- {options}", input: json.encode(asked))
      == CommandResult { exit_code, stdout: "{expected}\n" }
  })
}

// The command prints no report for the input, and gives this reason.
fn expect_invalid(input: Str, reason: Str) {
  with_tool(() => {
    expect run_command("-", input: input)
      == CommandResult { exit_code: 1, stderr: "plots: {reason}\n" }
  })
}

test "the example is decided as the README shows" with scenarios {
  expected = """
    GRANTED pine fire, 2027-2029, protected until the end of 2035
      set 1 (sand, pine, dry): burn R5; compare with R2
      set 2 (sand, pine, dry): burn R4; compare with R1
      treats 1 undisturbed plot
    GRANTED oak gaps, 2028-2032, protected until the end of 2036
      set 1 (loam, oak, moist): thin S2; compare with S1
      treats only ground that's already disturbed
    REFUSED oak nitrogen: other studies are in the way
      blocked by salamanders at S1, S2, S3, S4, S5
      blocked by pine fire at S4, S5
      would fit without salamanders and pine fire
    REFUSED alder fire: it wouldn't fit even in an empty forest
    2 granted, 2 not granted
    """

  with_tool(() => {
    expect run_command("creek.json") == CommandResult { stdout: "{expected}\n" }
  })
}

test "--json prints the library's report" with scenarios {
  with_tool(() => {
    result = run_command("creek.json --json")
    expect result.exit_code == 0
    expect json.decode_strict<Report>(result.stdout) == plots.decide(plots.parse(creek))
  })
}

test "each kind of trouble has its exit code" with scenarios {
  with_tool(() => {
    expect run_command("-", input: `{"plots": [], "treatments": []}`)
      == CommandResult { stdout: "0 granted, 0 not granted\n" }
    expect run_command("-", input: `{"plots": [], "treatment": []}`) == CommandResult {
      exit_code: 1,
      stderr: "plots: line 1: treatment isn't allowed here. Did you mean treatments?\n",
    }

    expect run_command("-", input: creek.utf8_lossy().replace(`["burn"]`, `["mow"]`))
      == CommandResult {
        exit_code: 1,
        stderr: "plots: 'pine fire' names the treatment 'mow', which isn't listed\n",
      }

    expect run_command("none")
      == CommandResult { exit_code: 2, stderr: "plots: \"none\": no such file or folder\n" }
    expect run_command("creek.json --search-limit -1").exit_code == 2

    hurried = run_command("creek.json --search-limit 0")
    expect hurried.exit_code == 3 and hurried.stdout.contains("UNDECIDED alder fire")
  })
}

test "a refusal that's certain but unexplained isn't undecided" with scenarios {
  var asked = plots.parse(creek)
  asked.experiments.push(ExperimentEntry {
    name: "frogs",
    years: asked.proposals[3].years,
    controls: ["C1"],
  })

  asked.proposals = [asked.proposals[3]]
  expected = """
    REFUSED alder fire: it doesn't fit, and the search reached its limit before finding why
      a higher search limit might find more that's in its way
    0 granted, 1 not granted
    """

  expect_report(asked, expected, "--search-limit 0")
}

// "fire" fits, but a search with no work to spare can't tell, and "gaps" takes a plot that it
// needs.
fn fire_and_gaps() -> Request {
  map = row(["clay", "clay", "loam", "clay", "loam", "loam"])
  request_on(map, burn_and_thin, [asking("fire", "burn", sets: 2), asking("gaps", "thin")])
}

test "a grant that's decided after an undecided proposal is provisional" with scenarios {
  expected = """
    PROVISIONAL gaps, 2027-2029, protected until the end of 2031
      set 1 (clay, oak, dry): thin P1; compare with P2
      treats 1 undisturbed plot
      waits on fire
    UNDECIDED fire: the search reached its limit, so it holds no plots
      a higher search limit might find more that's in its way
    0 granted, 1 provisional, 1 not granted
    """

  expect_report(fire_and_gaps(), expected, "--search-limit 0", exit_code: 3)
}

test "it waits on each that came before it, whatever their years" with scenarios {
  var asked = fire_and_gaps()
  fire = asked.proposals[0]
  gaps = asked.proposals[1]
  asked.proposals = [
    ProposalEntry { ..gaps, name: "late gaps", priority: 4, years: years(2050, 2051) },
    ProposalEntry { ..fire, name: "early fire", priority: 3, years: years(2015, 2016) },
    ProposalEntry { ..gaps, name: "first gaps", priority: 1, years: years(2070, 2071) },
    fire,
    gaps,
  ]

  expected = """
    GRANTED first gaps, 2070-2071, protected until the end of 2073
      set 1 (clay, oak, dry): thin P1; compare with P2
      treats 1 undisturbed plot
    PROVISIONAL gaps, 2027-2029, protected until the end of 2031
      set 1 (clay, oak, dry): thin P1; compare with P2
      treats 1 undisturbed plot
      waits on fire
    PROVISIONAL late gaps, 2050-2051, protected until the end of 2053
      set 1 (clay, oak, dry): thin P1; compare with P2
      treats only ground that's already disturbed
      waits on fire and early fire
    UNDECIDED fire: the search reached its limit, so it holds no plots
      a higher search limit might find more that's in its way
    UNDECIDED early fire: the search reached its limit, so it holds no plots
      a higher search limit might find more that's in its way
    1 granted, 2 provisional, 2 not granted
    """

  expect_report(asked, expected, "--search-limit 0", exit_code: 3)
}

test "an experiment with no plots is refused" with scenarios {
  var asked = plots.parse(creek)
  asked.experiments[0].controls = []
  asked.proposals = [ProposalEntry { ..asked.proposals[1], sets: 1 }]
  expect_invalid(json.encode(asked), "'salamanders' has no plots")
}

test "a soil, trees or drainage that no plot has gets a warning" with scenarios {
  var asked = plots.parse(creek)
  asked.proposals = [
    ProposalEntry {
      ..asked.proposals[2],
      trees: ["oak", "beech"],
      soils: ["oak", "loam", "oak"],
      drainages: ["Moist", "moist"],
    },
    ProposalEntry { ..asked.proposals[0], trees: ["Pine"] },
  ]

  expected = """
    GRANTED oak gaps, 2028-2032, protected until the end of 2036
      set 1 (loam, oak, moist): thin S2; compare with S1
      treats only ground that's already disturbed
    REFUSED pine fire: it wouldn't fit even in an empty forest
    WARNING oak gaps accepts the soil 'oak', which no plot has
    WARNING oak gaps accepts the trees 'beech', which no plot has
    WARNING oak gaps accepts the drainage 'Moist', which no plot has
    WARNING pine fire accepts the trees 'Pine', which no plot has
    1 granted, 1 not granted
    """

  expect_report(asked, expected)
}

test "an experiment that reaches its own comparison plots gets a warning" with scenarios {
  var asked = request_on(row(["loam"; 6]), burn_and_thin)
  for at in 0..5 { asked.plots[at].drains_to = ["P{at + 2}"] }
  asked.treatments[0] = TreatmentEntry {
    name: "fertilize",
    buffer_m: 0,
    downhill_m: 120,
    recovery_years: 3,
  }

  asked.experiments = [
    treating("old nitrogen", years(2000, 2003), "fertilize", "P2", controls: [
      "P5", "P4", "P1", "P3", "P4",
    ]),
    treating("sound", years(2010, 2012), "fertilize", "P6", controls: ["P5"]),
    treating("before and after", years(2011, 2012), "thin", "P5", controls: ["P5"]),
  ]

  asked.proposals = [
    ProposalEntry {
      name: "bog",
      priority: 1,
      years: years(2027, 2028),
      sets: 1,
      treatments: ["thin"],
      soils: ["peat"],
    },
  ]

  expected = """
    REFUSED bog: it wouldn't fit even in an empty forest
    WARNING the existing experiments sound and before and after already clash
    WARNING the existing experiment old nitrogen reaches its own comparison plots: P3, P4
    WARNING the existing experiment before and after reaches its own comparison plots: P5
    WARNING bog accepts the soil 'peat', which no plot has
    0 granted, 1 not granted
    """

  expect_report(asked, expected)
}

const provisional_report: Str = embed "golden/provisional.json"

test "--json has what a grant waits on, and ends with the warnings" with scenarios {
  var asked = fire_and_gaps()
  asked.proposals[1].drainages = ["dry", "wet"]
  asked.experiments = [
    treating("old burn", years(1990, 1991), "burn", "P2", controls: ["P3", "P5", "P1"]),
  ]

  expect_report(asked, provisional_report.trim_end(), "--json --search-limit 0", exit_code: 3)
}

test "a negative number in a condition is refused by its name" with scenarios {
  field = each("set_within_m", "min_area_m2")
  input = json.encode(fire_and_gaps()).replace(`"sets":2`, "\"sets\":2,\"{field}\":-1")
  expect_invalid(input, "\"proposals[0].{field}\": must be at least 0")
}

const fertilize_and_thin: List<TreatmentEntry> = [
  TreatmentEntry { name: "fertilize", buffer_m: 10, downhill_m: 200, recovery_years: 2 },
  TreatmentEntry { name: "thin", buffer_m: 5, downhill_m: 0, recovery_years: 2 },
]

test "independent replicates are out of each other's reach, in any habitat" with scenarios {
  map = [
    small_plot("A1", 0, soil: "clay"),
    small_plot("A2", 50, soil: "clay", disturbed: true),
    small_plot("B1", 80, disturbed: true),
    small_plot("B2", 130, drains_to: "B3"),
    small_plot("B3", 180),
    small_plot("R1", 0, 500, trees: "pine", drains_to: "R2"),
    small_plot("R2", 50, 500, trees: "pine", drains_to: "R3"),
    small_plot("R3", 100, 500, trees: "pine", drains_to: "R4"),
    small_plot("R4", 150, 500, trees: "pine"),
  ]

  proposals = [
    ProposalEntry {
      ..asking("oak nitrogen", "fertilize"),
      sets: 2,
      trees: ["oak"],
      independent: true,
    },
    ProposalEntry {
      ..asking("pine nitrogen", "fertilize"),
      sets: 2,
      trees: ["pine"],
      independent: true,
    },
  ]

  expected = """
    GRANTED oak nitrogen, 2027-2029, protected until the end of 2031
      set 1 (clay, oak, dry): fertilize A2; compare with A1
      set 2 (loam, oak, dry): fertilize B3; compare with B2
      treats 1 undisturbed plot
    REFUSED pine nitrogen: it wouldn't fit even in an empty forest
      would fit if it dropped independent
    1 granted, 1 not granted
    """

  expect_report(request_on(map, fertilize_and_thin, proposals), expected)
}

test "an undisturbed grant's plots may be treated afterward, but not beforehand" with scenarios {
  map = [small_plot("P1", 0, drains_to: "P2"), small_plot("P2", 50)]
  proposals = [
    ProposalEntry { ..asking("old growth", "fertilize", 2040), undisturbed: true },
    asking("early", "fertilize"),
    asking("late", "fertilize", 2045),
  ]

  expected = """
    GRANTED old growth, 2040-2042, protected until the end of 2044
      set 1 (loam, oak, dry): fertilize P2; compare with P1
      treats 1 undisturbed plot
    GRANTED late, 2045-2047, protected until the end of 2049
      set 1 (loam, oak, dry): fertilize P2; compare with P1
      treats only ground that's already disturbed
    REFUSED early: other studies are in the way
      blocked by old growth at P2
      would fit without old growth
    2 granted, 1 not granted
    """

  expect_report(request_on(map, fertilize_and_thin, proposals), expected)
}

test "a study that treated a plot long ago blocks one that needs it undisturbed" with scenarios {
  map = [small_plot("P1", 0, drains_to: "P2"), small_plot("P2", 50), small_plot("P3", 80)]
  proposals = [
    ProposalEntry { ..asking("old growth", "fertilize", 2040), undisturbed: true },
    asking("early", "fertilize"),
    ProposalEntry { ..asking("second look", "fertilize", 2060), undisturbed: true },
  ]

  var asked = request_on(map, fertilize_and_thin, proposals)
  asked.experiments = [
    treating("old nitrogen", years(1990, 1992), "fertilize", "P3", controls: ["P1"]),
  ]

  expected = """
    GRANTED old growth, 2040-2042, protected until the end of 2044
      set 1 (loam, oak, dry): fertilize P2; compare with P1
      treats 1 undisturbed plot
    GRANTED early, 2027-2029, protected until the end of 2031
      set 1 (loam, oak, dry): fertilize P3; compare with P1
      treats only ground that's already disturbed
    REFUSED second look: other studies are in the way
      blocked by old nitrogen at P3
      blocked by old growth at P2
      blocked by early at P3
      would fit without old growth
      would fit if it dropped undisturbed
    2 granted, 1 not granted
    """

  expect_report(asked, expected)
}

test "every two plots in a set are close enough, even two comparison plots" with scenarios {
  map = [small_plot("P1", 26, 26, disturbed: true), small_plot("P2", 0), small_plot("P3", 50, 60)]
  proposals = [
    ProposalEntry { ..asking("touching", "thin"), set_within_m: 0 },
    ProposalEntry { ..asking("tight", "thin"), controls_per_set: 2, set_within_m: 49 },
    ProposalEntry { ..asking("close", "thin"), controls_per_set: 2, set_within_m: 50 },
  ]

  expected = """
    GRANTED close, 2027-2029, protected until the end of 2031
      set 1 (loam, oak, dry): thin P1; compare with P2, P3
      treats only ground that's already disturbed
    REFUSED touching: it wouldn't fit even in an empty forest
      would fit if it dropped set_within_m
    REFUSED tight: it wouldn't fit even in an empty forest
      would fit if it dropped set_within_m
    1 granted, 2 not granted
    """

  expect_report(request_on(map, fertilize_and_thin, proposals), expected)
}

test "a set leaves its nearest comparison plot to one that has no other" with scenarios {
  map = [
    small_plot("P1", 0),
    small_plot("P2", 60, disturbed: true),
    small_plot("P3", 90),
    small_plot("P4", 150, disturbed: true),
    small_plot("P5", 900, disturbed: true),
  ]

  proposals = [ProposalEntry { ..asking("gaps", "thin"), sets: 2, set_within_m: 40 }]
  expected = """
    GRANTED gaps, 2027-2029, protected until the end of 2031
      set 1 (loam, oak, dry): thin P2; compare with P1
      set 2 (loam, oak, dry): thin P4; compare with P3
      treats only ground that's already disturbed
    1 granted, 0 not granted
    """

  expect_report(request_on(map, fertilize_and_thin, proposals), expected)
}

test "a refusal names each condition that would be enough to drop by itself" with scenarios {
  var map = [
    small_plot("P1", 0, drains_to: "P2"),
    small_plot("P2", 100),
    small_plot("P3", 140, disturbed: true),
  ]
  map[0].bounds = Rectangle { west: 0, south: 0, east: 25, north: 16 }
  map[2].bounds = Rectangle { west: 140, south: 0, east: 159, north: 21 }
  proposals = [
    ProposalEntry {
      ..asking("either", "fertilize"),
      min_area_m2: 400,
      set_within_m: 20,
      independent: true,
    },
    ProposalEntry { ..asking("neither", "fertilize"), min_area_m2: 401, set_within_m: 19 },
    ProposalEntry { ..asking("large", "fertilize"), min_area_m2: 400 },
  ]

  expected = """
    GRANTED large, 2027-2029, protected until the end of 2031
      set 1 (loam, oak, dry): fertilize P2; compare with P1
      treats 1 undisturbed plot
    REFUSED either: it wouldn't fit even in an empty forest
      would fit if it dropped set_within_m or min_area_m2
    REFUSED neither: it wouldn't fit even in an empty forest
    1 granted, 2 not granted
    """

  expect_report(request_on(map, fertilize_and_thin, proposals), expected)
}

const conditions_report: Str = embed "golden/conditions.json"

test "--json has each refusal's conditions to drop" with scenarios {
  map = [
    small_plot("P1", 0, drains_to: "P2"),
    small_plot("P2", 50),
    small_plot("R1", 0, 500, trees: "pine"),
    small_plot("R2", 50, 500, trees: "pine", disturbed: true),
  ]

  proposals = [
    ProposalEntry {
      ..asking("all four", "fertilize"),
      independent: true,
      undisturbed: true,
      set_within_m: 30,
      min_area_m2: 400,
    },
    ProposalEntry { ..asking("old pines", "fertilize"), trees: ["pine"], undisturbed: true },
    ProposalEntry { ..asking("plain", "fertilize", 2028), trees: ["oak"] },
  ]

  expect_report(
    request_on(map, fertilize_and_thin, proposals),
    conditions_report.trim_end(),
    "--json",
  )
}

// A burn reaches 15 m, feeding only reaches downhill, and thinning reaches no other plot.
const burn_feed_and_thin: List<TreatmentEntry> = [
  TreatmentEntry { name: "burn", buffer_m: 15, downhill_m: 0, recovery_years: 2 },
  TreatmentEntry { name: "feed", buffer_m: 0, downhill_m: 100, recovery_years: 1 },
  TreatmentEntry { name: "thin", buffer_m: 0, downhill_m: 0, recovery_years: 1 },
]

fn loam_pair() -> List<PlotEntry> {
  [small_plot("P1", 0, disturbed: true), small_plot("P2", 200)]
}

test "no grant reaches an experiment's plots through the year that it gives" with scenarios {
  map = loam_pair() + [small_plot("W1", 30, soil: "peat"), small_plot("W2", 230, soil: "peat")]
  proposals = [
    ProposalEntry { ..asking("early fire", "burn", 2030), soils: ["loam"] },
    ProposalEntry { ..asking("late fire", "burn", 2031), soils: ["loam"] },
  ]

  var asked = request_on(map, burn_feed_and_thin, proposals)
  asked.experiments = [
    ExperimentEntry {
      name: "salamanders",
      years: years(2015, 2020),
      controls: ["W1", "W2"],
      protected_until: 2030,
    },
  ]

  expected = """
    GRANTED late fire, 2031-2033, protected until the end of 2035
      set 1 (loam, oak, dry): burn P1; compare with P2
      treats only ground that's already disturbed
    REFUSED early fire: other studies are in the way
      blocked by salamanders at P1, P2
      would fit without salamanders
    1 granted, 1 not granted
    """

  expect_report(asked, expected)
}

test "experiments clash if one reaches a plot that the other still has protected" with scenarios {
  var asked =
    request_on(loam_pair() + [small_plot("P3", 230), small_plot("P4", 400)], burn_feed_and_thin)
  asked.experiments = [
    ExperimentEntry {
      ..treating("old gaps", years(2010, 2012), "thin", "P1"),
      controls: ["P2"],
      protected_until: 2030,
    },
    treating("ridge fire", years(2025, 2027), "burn", "P3", controls: ["P4"]),
  ]

  expected = """
    WARNING the existing experiments old gaps and ridge fire already clash
    0 granted, 0 not granted
    """

  expect_report(asked, expected)
}

fn long_fire() -> ProposalEntry {
  ProposalEntry { ..asking("fire", "burn"), soils: ["loam"], protected_until: 2040 }
}

test "a neighbor may begin once a burn has recovered, while it's still protected" with scenarios {
  clay = [small_plot("Q1", 30, soil: "clay", disturbed: true), small_plot("Q2", 100, soil: "clay")]
  gaps = ProposalEntry { ..asking("gaps", "thin", 2032), soils: ["clay"] }
  expected = """
    GRANTED fire, 2027-2029, protected until the end of 2040
      set 1 (loam, oak, dry): burn P1; compare with P2
      treats only ground that's already disturbed
    GRANTED gaps, 2032-2034, protected until the end of 2035
      set 1 (clay, oak, dry): thin Q1; compare with Q2
      treats only ground that's already disturbed
    2 granted, 0 not granted
    """

  expect_report(request_on(loam_pair() + clay, burn_feed_and_thin, [long_fire(), gaps]), expected)
}

test "a grant holds its plots through the year that it gives, and no longer" with scenarios {
  proposals = [long_fire(), asking("too soon", "thin", 2040), asking("next", "thin", 2041)]
  expected = """
    GRANTED fire, 2027-2029, protected until the end of 2040
      set 1 (loam, oak, dry): burn P1; compare with P2
      treats only ground that's already disturbed
    GRANTED next, 2041-2043, protected until the end of 2044
      set 1 (loam, oak, dry): thin P1; compare with P2
      treats only ground that's already disturbed
    REFUSED too soon: other studies are in the way
      blocked by fire at P1, P2
      would fit without fire
    2 granted, 1 not granted
    """

  expect_report(request_on(loam_pair(), burn_feed_and_thin, proposals), expected)
}

test "runoff is kept from a comparison plot that's still protected" with scenarios {
  clay = [
    small_plot("Q1", 300, soil: "clay", drains_to: "P2", disturbed: true),
    small_plot("Q2", 600, soil: "clay"),
  ]

  nitrogen = ProposalEntry { ..asking("nitrogen", "feed", 2035), soils: ["clay"] }
  expected = """
    GRANTED fire, 2027-2029, protected until the end of 2040
      set 1 (loam, oak, dry): burn P1; compare with P2
      treats only ground that's already disturbed
    GRANTED nitrogen, 2035-2037, protected until the end of 2038
      set 1 (clay, oak, dry): feed Q2; compare with Q1
      treats 1 undisturbed plot
    2 granted, 0 not granted
    """

  expect_report(
    request_on(loam_pair() + clay, burn_feed_and_thin, [long_fire(), nitrogen]),
    expected,
  )
}

const protection_report: Str = embed "golden/protection.json"

test "a proposal gets all of its years or none, even if it drops a condition" with scenarios {
  proposals = [
    asking("future", "thin", 2040),
    ProposalEntry { ..asking("long watch", "thin"), protected_until: 2040, min_area_m2: 400 },
    ProposalEntry { ..asking("shorter watch", "thin"), protected_until: 2039 },
  ]

  expect_report(
    request_on(loam_pair(), burn_feed_and_thin, proposals),
    protection_report.trim_end(),
    "--json",
  )
}

fn creek_protecting(study: Str, until: Str) -> Text {
  creek.utf8_lossy().replace("\"{study}\",", "\"{study}\", \"protected_until\": {until},")
}

test "a protected_until of null changes nothing" with scenarios {
  input = creek_protecting(each("salamanders", "pine fire"), "null")
  expect input.contains("protected_until")
  with_tool(() => {
    expect run_command("-", input: input) == run_command("creek.json")
  })
}

test "a protected_until that isn't a year is refused by its name" with scenarios {
  (study, list) = each(("salamanders", "experiments"), ("pine fire", "proposals"))
  until = each("0", "-1", "10000", "99999999999999999999", "2040.5", `"2040"`, "true", "[2040]")
  with_tool(() => {
    result = run_command("-", input: creek_protecting(study, until))
    expect result.exit_code == 1 and result.stdout.is_empty()
    expect result.stderr.contains("{list}[0].protected_until")
  })
}

test "a grant looks just as hard for disturbed ground at the lowest limit" with scenarios {
  var asked = request_on(row(["clay", "loam", "clay", "clay", "loam"]), burn_and_thin)
  for edit plot in asked.plots[3..] { plot.disturbed = true }
  asked.proposals = [ProposalEntry { ..asking("fire", "burn"), treatments: ["burn", "thin"] }]
  expected = """
    GRANTED fire, 2027-2029, protected until the end of 2034
      set 1 (clay, oak, dry): burn P1, thin P4; compare with P3
      treats 1 undisturbed plot
    1 granted, 0 not granted
    """

  expect_report(asked, expected, "--search-limit 0")
}

// The owls' study gives its own last year, which is the earliest that's valid.
const owl_wood = Request {
  plots: [small_plot("A", 0, disturbed: true), small_plot("B", 120)],
  treatments: [TreatmentEntry { name: "burn", buffer_m: 30, downhill_m: 0, recovery_years: 3 }],
  experiments: [
    ExperimentEntry {
      name: "owls",
      years: years(2010, 2020),
      controls: ["A"],
      protected_until: 2020,
    },
  ],
}

test "a protected_until before its study's last year is refused, with both names" with scenarios {
  var asked = Request { ..owl_wood, proposals: [asking("fire", "burn")] }
  asked.experiments[0].protected_until = 204
  expect_invalid(
    json.encode(asked),
    "'owls' has a protected_until of 204, before its last year, 2020",
  )

  asked = Request {
    ..owl_wood,
    proposals: [ProposalEntry { ..asking("embers", "burn"), protected_until: 2028 }],
  }

  expect_invalid(
    json.encode(asked),
    "'embers' has a protected_until of 2028, before its last year, 2029",
  )
}

test "its last year, or one in its recovery, is accepted and shortens nothing" with scenarios {
  proposals = [
    ProposalEntry { ..asking("fire", "burn"), protected_until: 2029 },
    asking("soon", "burn", 2032),
    ProposalEntry { ..asking("later", "burn", 2033), protected_until: 2036 },
  ]

  expected = """
    GRANTED fire, 2027-2029, protected until the end of 2032
      set 1 (loam, oak, dry): burn A; compare with B
      treats only ground that's already disturbed
    GRANTED later, 2033-2035, protected until the end of 2038
      set 1 (loam, oak, dry): burn A; compare with B
      treats only ground that's already disturbed
    REFUSED soon: other studies are in the way
      blocked by fire at A, B
      would fit without fire
    2 granted, 1 not granted
    """

  expect_report(Request { ..owl_wood, proposals: ranked(proposals) }, expected)
}

fn thinning(name: Str, trees: Str, priority: Int, first: Int = 2027) -> ProposalEntry {
  ProposalEntry { ..asking(name, "thin", first), trees: [trees], priority }
}

// "fire" is second in priority, and is undecided at limit 0. Far from its oaks, the pines and the
// ashes each have room for one set.
fn beside_an_undecided_fire(others: [ProposalEntry]) -> Request {
  var asked = fire_and_gaps()
  asked.plots.extend([
    small_plot("R1", 0, 1000, trees: "pine", disturbed: true),
    small_plot("R2", 300, 1000, trees: "pine"),
    small_plot("S1", 0, 2000, trees: "ash", disturbed: true),
    small_plot("S2", 300, 2000, trees: "ash"),
  ])

  asked.proposals = [
    ProposalEntry { ..asked.proposals[0], priority: 2, trees: ["oak"] },
    thinning("ash gaps", "ash", 4),
    thinning("ash seedlings", "ash", 5, 2028),
    ProposalEntry { ..thinning("wide ash", "ash", 6), sets: 2 },
  ]

  asked.proposals.extend(others)
  asked
}

test "a refusal after a provisional grant is provisional, whoever blocks it" with scenarios {
  asked = beside_an_undecided_fire([
    thinning("pine gaps", "pine", 1),
    thinning("pine seedlings", "pine", 3, 2028),
    thinning("pine litter", "pine", 7, 2029),
  ])

  expected = """
    GRANTED pine gaps, 2027-2029, protected until the end of 2031
      set 1 (loam, pine, dry): thin R1; compare with R2
      treats only ground that's already disturbed
    PROVISIONAL ash gaps, 2027-2029, protected until the end of 2031
      set 1 (loam, ash, dry): thin S1; compare with S2
      treats only ground that's already disturbed
      waits on fire
    UNDECIDED fire: the search reached its limit, so it holds no plots
      a higher search limit might find more that's in its way
    REFUSED pine seedlings: other studies are in the way
      blocked by pine gaps at R1, R2
      would fit without pine gaps
    PROVISIONALLY REFUSED ash seedlings: other studies are in the way
      blocked by ash gaps at S1, S2
      would fit without ash gaps
      waits on fire
    REFUSED wide ash: it wouldn't fit even in an empty forest
    PROVISIONALLY REFUSED pine litter: other studies are in the way
      blocked by pine gaps at R1, R2
      would fit without pine gaps
      waits on fire
    1 granted, 1 provisional, 5 not granted
    """

  expect_report(asked, expected, "--search-limit 0", exit_code: 3)
}

const provisional_refusals: Str = embed "golden/provisional_refusals.json"

test "--json ends each refusal with those that it waits on" with scenarios {
  expect_report(
    beside_an_undecided_fire([]),
    provisional_refusals.trim_end(),
    "--json --search-limit 0",
    exit_code: 3,
  )
}
