// Runs one request at several search limits, and checks that a manager could have acted on each
// report before seeing the next.

import random { Rng }
import ./geometry { Rectangle }
import ./pipeline
import ./report { Report }
import ./request { PlotEntry, ProposalEntry, Request, TreatmentEntry }
import ./search/work { default_work_limit }
import ./studies { Years }
import ./summary

// Six proposals, listed by priority, compete for rows of four 10 m plots that are 10 m apart.
fn random_request(edit rng: Rng) -> Request {
  plots = List.filled_by(8 + rng.below(7), at => PlotEntry {
    name: "p{at}",
    bounds: Rectangle {
      west: at % 4 * 20,
      south: at / 4 * 20,
      east: at % 4 * 20 + 10,
      north: at / 4 * 20 + 10,
    },
    soil: if rng.below(3) == 0 { "clay" } else { "loam" },
    trees: "oak",
    drainage: "dry",
    disturbed: rng.below(3) == 0,
  })

  treatments = List.filled_by(3, at => TreatmentEntry {
    name: "t{at}",
    buffer_m: [0, 10, 15][at],
    downhill_m: 0,
    recovery_years: at,
  })

  proposals = List.filled_by(6, at => random_proposal(edit rng, priority: at + 1))
  Request { plots, treatments, proposals }
}

fn random_proposal(edit rng: Rng, priority: Int) -> ProposalEntry {
  first = 2030 + rng.below(8)
  treatment = rng.below(3)
  ProposalEntry {
    name: "new {priority}",
    priority,
    years: Years { first, last: first + 1 },
    sets: 1 + rng.below(3),
    treatments: List.filled_by(1 + rng.below(2), at => "t{(treatment + at) % 3}"),
    independent: rng.below(4) == 0,
    undisturbed: rng.below(6) == 0,
    set_within_m: if rng.below(3) == 0 { 30 + rng.below(15) } else { none },
  }
}

// Each report is from a higher limit than the one before.
fn reports_for(seed: u64) -> List<Report> {
  var rng = random.new(seed)
  request = random_request(edit rng)
  limits = [0, 1 + rng.below(299), 300 + rng.below(5000), default_work_limit, Int.max_value()]
  limits.map(limit => pipeline.decide(request, limit))
}

test "every higher limit keeps each firm grant exactly" (seed: u64) {
  set_time_limit(120s)
  reports = reports_for(seed)
  for at, first in reports {
    firm = first.grants.filter(grant => not grant.is_provisional())
    for rerun in reports[at + 1..] { expect rerun.grants.first_items(firm.size) == firm }
  }
}

// Few requests have a refusal that's overturned, so this counts them.
test "no higher limit grants a proposal that was printed as plainly refused" {
  set_time_limit(120s)
  var overturned = 0
  for seed in 0..800 {
    reports = reports_for(u64(seed))
    for at, first in reports {
      granted = reports[at + 1..].flat_map(rerun => rerun.grants.map(grant => grant.study))
      text = summary.of(first)
      for refusal in first.refusals {
        if refusal.reason is :undecided or not granted.has(refusal.study) { continue }
        expect not text.lines().any(line => line.starts_with("REFUSED {refusal.study}:"))
        overturned += 1
      }
    }
  }

  expect overturned >= 10
}
