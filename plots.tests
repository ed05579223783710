// The library's report on the example. src/cases/ has the tests of each subject.

import ./src/cases/parts { bare_refusal, creek }

test "a grant names its plots, and a refusal its blockers" {
  report = decide(parse(creek))
  expect report.grants.map(grant => grant.study) == ["pine fire", "oak gaps"]
  expect report.grants[1] == GrantEntry {
    study: "oak gaps",
    years: Years { first: 2028, last: 2032 },
    protected_until: 2036,
    sets: [
      PlotSet {
        soil: "loam",
        trees: "oak",
        drainage: "moist",
        treated: [TreatedPlot { plot: "S2", treatment: "thin" }],
        controls: ["S1"],
      },
    ],
    undisturbed_plots_treated: 0,
    is_least_disturbing: true,
    waits_on: [],
  }

  expect report.refusals == [
    RefusalEntry {
      ..bare_refusal("oak nitrogen", :blocked),
      blocked_by: [
        BlockerEntry { study: "salamanders", plots: ["S1", "S2", "S3", "S4", "S5"] },
        BlockerEntry { study: "pine fire", plots: ["S4", "S5"] },
      ],
      would_fit_without: ["salamanders", "pine fire"],
    },
    bare_refusal("alder fire", :no_suitable_ground),
  ]
}

test "grants that come back as experiments clash with nothing, and keep their ground" {
  var request = parse(creek)
  for grant in decide(request).grants {
    request.experiments.push(ExperimentEntry {
      name: "granted {grant.study}",
      years: grant.years,
      treated: grant.sets.flat_map(set => set.treated),
      controls: grant.sets.flat_map(set => set.controls),
    })
  }

  again = decide(request)
  expect again.existing_clashes.is_empty()
  expect again.refusals[0].study == "pine fire"
  expect again.refusals[0].would_fit_without == ["granted pine fire"]
}
