// These tests run the real main on a simulated machine, and cover its options and exit codes. The
// tests in cases/ use these helpers too.

import plots { ProposalEntry, Report, Request }
import server/scenarios { CommandResult, run_command }
import ./cases/parts { asking, creek, request_on, small_plot, thin_burn_and_feed }

pub fn with_tool(scene: fn()) {
  files: [(Str, [u8])] = [("creek.json", creek)]
  scenarios.run(main, autostart: false, files: files, scene)
}

// The command prints just these lines for the request.
pub fn expect_report(asked: Request, expected: Str, options: Str = "", exit_code: Int = 0) {
  with_tool(() => {
    expect run_command("- {options}", input: json.encode(asked))
      == CommandResult { exit_code, stdout: "{expected}\n" }
  })
}

// The command prints no report for the input, and gives this reason.
pub fn expect_invalid(input: Str, reason: Str) {
  with_tool(() => {
    expect run_command("-", input: input)
      == CommandResult { exit_code: 1, stderr: "plots: {reason}\n" }
  })
}

const readme: Str = embed "../README.md"
const small: Str = embed "../examples/small.json"
const provisional: Str = embed "../examples/provisional.json"

test "README.md's examples run as shown" with scenarios {
  expect readme.contains("```json\n{small}```")
  (arguments, exit_code) =
    each(("examples/small.json", 0), ("examples/provisional.json --search-limit 0", 3))

  files: [(Str, [u8])] = [
    ("examples/small.json", small),
    ("examples/provisional.json", provisional),
  ]
  scenarios.run(main, autostart: false, files: files, () => {
    result = run_command(arguments)
    expect result.exit_code == exit_code
    expect readme.contains("$ tmp/main {arguments}\n{result.stdout}```")
  })
}

test "the creek's report is printed" with scenarios {
  expected = """
    GRANTED pine fire, 2027-2029, protected until the end of 2035
      set 1 (sand, pine, dry): burn R5; compare with R2
      set 2 (sand, pine, dry): burn R4; compare with R1
      treats 1 undisturbed plot
    GRANTED oak gaps, 2028-2032, protected until the end of 2036
      set 1 (loam, oak, moist): thin S2; compare with S1
      treats only ground that's already disturbed
    REFUSED oak nitrogen: other studies are in the way
      blocked by salamanders at S1, S2, S3, S4, S5
      blocked by pine fire at S4, S5
      would fit without salamanders and pine fire
    REFUSED alder fire: it wouldn't fit even in an empty forest
    2 granted, 2 not granted
    """

  with_tool(() => {
    expect run_command("creek.json") == CommandResult { stdout: "{expected}\n" }
  })
}

test "--json prints the library's report" with scenarios {
  with_tool(() => {
    result = run_command("creek.json --json")
    expect result.exit_code == 0
    expect json.decode_strict<Report>(result.stdout) == plots.decide(plots.parse(creek))
  })
}

test "each kind of trouble has its exit code" with scenarios {
  with_tool(() => {
    expect run_command("-", input: `{"plots": [], "treatments": []}`)
      == CommandResult { stdout: "0 granted, 0 not granted\n" }
    expect run_command("-", input: `{"plots": [], "treatment": []}`) == CommandResult {
      exit_code: 1,
      stderr: "plots: line 1: treatment isn't allowed here. Did you mean treatments?\n",
    }

    expect run_command("-", input: creek.utf8_lossy().replace(`["burn"]`, `["mow"]`))
      == CommandResult {
        exit_code: 1,
        stderr: "plots: 'pine fire' names the treatment 'mow', which isn't listed\n",
      }

    expect run_command("none")
      == CommandResult { exit_code: 2, stderr: "plots: \"none\": no such file or folder\n" }
    expect run_command("creek.json --search-limit -1").exit_code == 2

    hurried = run_command("creek.json --search-limit 0")
    expect hurried.exit_code == 3 and hurried.stdout.contains("UNDECIDED alder fire")
  })
}

test "an experiment with no plots is refused" with scenarios {
  var asked = plots.parse(creek)
  asked.experiments[0].controls = []
  asked.proposals = [ProposalEntry { ..asked.proposals[1], sets: 1 }]
  expect_invalid(json.encode(asked), "'salamanders' has no plots")
}

test "plots that overlap by a square meter are refused" with scenarios {
  map = [small_plot("A", 0), small_plot("B", 19, 19)]
  asked = request_on(map, thin_burn_and_feed, [asking("gaps", "thin")])
  expect_invalid(json.encode(asked), "the plots 'A' and 'B' overlap")
}
