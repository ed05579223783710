// plots FILE [--json] [--search-limit N]

import cli
import io
import json
import plots
import system
import ./summary

// Grants forest plots to the proposals in FILE, which is JSON. For standard input, write -.
data Options {
  file: cli.FileOrDash,
  json: Bool,                                                // print the report as JSON
  search_limit: plots.WorkLimit = plots.default_work_limit,  // how much work one search may waste
}

Options is cli.Cli { file as "FILE", search_limit as "--search-limit N" }

const invalid_request = 1
const unreadable = 2
const some_undecided = 3

fn main() -> u8 {
  options = cli.read<Options>("plots") catch e { return cli.report(e) }
  text = io.reader_or_stdin(options.file.path()).read_all() catch e {
    return io.report(unreadable, "plots: {e}")
  }

  report = plots.decide(plots.parse(text), options.search_limit) catch e {
    return match e {
      json.Error(problem) => io.report(invalid_request, "plots: {problem}")
      plots.Invalid(problem) =>
        io.report(invalid_request, "plots: {system.unquoted_line(problem.text())}")
    }
  }

  if options.json {
    Console.print(json.pretty(json.encode(report)))
  } else {
    Console.print(summary.of(report))
  }

  if report.refusals.any(refusal => refusal.reason is :undecided) { some_undecided } else { 0 }
}
