// Writes a report for people to read.

import printf
import ./report { GrantEntry, PlotSet, RefusalEntry, Report }

pub fn of(report: Report) -> Text {
  var lines = List<Text>()
  for grant in report.grants { lines.append(grant_lines(grant)) }
  for refusal in report.refusals { lines.append(refusal_lines(refusal)) }
  lines.append(warning_lines(report))
  lines.push(total_line(report))

  // A name comes from a proposal's author, and mustn't be able to forge a line.
  lines.map(line => printf.replace_control_chars(line)).join("\n")
}

fn warning_lines(report: Report) -> List<Text> {
  var lines = List<Text>()
  for (a, b) in report.existing_clashes {
    lines.push("WARNING the existing experiments {a} and {b} already clash")
  }

  for spoiled in report.spoiled_controls {
    lines.push(
      "WARNING the existing experiment {spoiled.study} reaches its own comparison plots: {shortened(spoiled.plots)}"
    )
  }

  for unknown in report.unknown_ground {
    lines.push(
      "WARNING {unknown.study} accepts the {unknown.field.name} '{unknown.value}', which no plot has"
    )
  }

  lines
}

fn total_line(report: Report) -> Text {
  provisional = report.grants.count(grant => grant.is_provisional())
  var counts: List<Text> = ["{report.grants.size - provisional} granted"]
  if provisional > 0 { counts.push("{provisional} provisional") }
  counts.push("{report.refusals.size} not granted")
  counts.join(", ")
}

fn grant_lines(grant: GrantEntry) -> List<Text> {
  status = if grant.is_provisional() { "PROVISIONAL" } else { "GRANTED" }
  var lines: List<Text> = [
    "{status} {grant.study}, {grant.years.first}-{grant.years.last}, protected until the end of {grant.protected_until}",
  ]

  for at, set in grant.sets { lines.push("  set {at + 1} {set_text(set)}") }
  lines.push(
    if grant.undisturbed_plots_treated == 0 {
      "  treats only ground that's already disturbed"
    } else {
      "  treats {grant.undisturbed_plots_treated.with_noun("undisturbed plot")}"
    }
  )

  if not grant.is_least_disturbing {
    lines.push("  a grant that uses less undisturbed ground might exist")
  }

  if grant.is_provisional() { lines.push(waiting_line(grant.waits_on)) }

  lines
}

fn set_text(set: PlotSet) -> Text {
  treated = set.treated.map(entry => "{entry.treatment} {entry.plot}").join(", ")
  "({set.soil}, {set.trees}, {set.drainage}): {treated}; compare with {set.controls.join(", ")}"
}

fn refusal_lines(refusal: RefusalEntry) -> List<Text> {
  refused = if refusal.is_provisional() { "PROVISIONALLY REFUSED" } else { "REFUSED" }
  var lines: List<Text> = [
    match refusal.reason {
      :no_suitable_ground => "{refused} {refusal.study}: it wouldn't fit even in an empty forest"
      :blocked => "{refused} {refusal.study}: other studies are in the way"
      :unexplained => "{refused} {refusal.study}: it doesn't fit, and the search reached its limit before finding why"
      :undecided => "UNDECIDED {refusal.study}: the search reached its limit, so it holds no plots"
    },
  ]

  for blocker in refusal.blocked_by {
    lines.push("  blocked by {blocker.study} at {shortened(blocker.plots)}")
  }

  if not refusal.lists_every_blocker {
    lines.push("  a higher search limit might find more that's in its way")
  }

  if not refusal.would_fit_without.is_empty() {
    lines.push("  would fit without {refusal.would_fit_without.join(" and ")}")
  }

  if not refusal.each_must_give_way {
    lines.push("  a higher search limit might find that one of those can stay")
  }

  if not refusal.would_fit_dropping.is_empty() {
    names = refusal.would_fit_dropping.map(condition => condition.name)
    lines.push("  would fit if it dropped {names.join(" or ")}")
  }

  if not refusal.lists_every_condition {
    lines.push("  a higher search limit might find a condition to drop")
  }

  if refusal.is_provisional() { lines.push(waiting_line(refusal.waits_on)) }

  lines
}

fn waiting_line(undecided: [Text]) -> Text { "  waits on {undecided.join(" and ")}" }

// A list may have hundreds of plots. The JSON report has them all.
fn shortened(plots: [Text]) -> Text {
  shown = plots.first_items(8).join(", ")
  if plots.size > 8 { "{shown} and {plots.size - 8} more" } else { shown }
}
