import ./cases/parts { bare_refusal }
import ./report { BlockerEntry }
import ./request { TreatedPlot }
import ./studies { Years }

const empty_report = Report {
  grants: [],
  refusals: [],
  existing_clashes: [],
  spoiled_controls: [],
  unknown_ground: [],
}

const grant_in_doubt = GrantEntry {
  study: "a",
  years: Years { first: 2030, last: 2031 },
  protected_until: 2033,
  sets: [],
  undisturbed_plots_treated: 2,
  is_least_disturbing: false,
  waits_on: [],
}

test "what a search left open is said" {
  blocker = BlockerEntry { study: "a", plots: List.filled_by(10, at => "p{at}") }
  refusal = RefusalEntry {
    ..bare_refusal("b", :blocked),
    blocked_by: [blocker],
    lists_every_blocker: false,
    would_fit_without: ["a"],
    each_must_give_way: false,
  }

  unexplained = RefusalEntry { ..bare_refusal("c", :unexplained), lists_every_blocker: false }

  expect of(Report { ..empty_report, grants: [grant_in_doubt], refusals: [refusal, unexplained] })
    == """
      GRANTED a, 2030-2031, protected until the end of 2033
        treats 2 undisturbed plots
        a grant that uses less undisturbed ground might exist
      REFUSED b: other studies are in the way
        blocked by a at p0, p1, p2, p3, p4, p5, p6, p7 and 2 more
        a higher search limit might find more that's in its way
        would fit without a
        a higher search limit might find that one of those can stay
      REFUSED c: it doesn't fit, and the search reached its limit before finding why
        a higher search limit might find more that's in its way
      1 granted, 2 not granted
      """
}

test "a name can't forge a line" {
  report = Report { ..empty_report, existing_clashes: [("a", "b\nGRANTED c")] }
  expect of(report).lines() == [
    "WARNING the existing experiments a and b\u{fffd}GRANTED c already clash",
    "0 granted, 0 not granted",
  ]
}

test "a set's line has each of its plots" {
  set = PlotSet {
    soil: "loam",
    trees: "oak",
    drainage: "dry",
    treated: [
      TreatedPlot { plot: "A", treatment: "thin" },
      TreatedPlot { plot: "B", treatment: "burn" },
    ],
    controls: ["C", "D"],
  }

  expect set_text(set) == "(loam, oak, dry): thin A, burn B; compare with C, D"
}

test "a provisional grant ends with those that it waits on" {
  grant = GrantEntry { ..grant_in_doubt, study: "c", waits_on: ["b", "a", "d"] }
  expect grant_lines(grant) == [
    "PROVISIONAL c, 2030-2031, protected until the end of 2033",
    "  treats 2 undisturbed plots",
    "  a grant that uses less undisturbed ground might exist",
    "  waits on b and a and d",
  ]
}

test "a refusal ends with the conditions to drop, and then any doubt about them" {
  refusal = RefusalEntry {
    ..bare_refusal("b", :blocked),
    blocked_by: [BlockerEntry { study: "a", plots: ["p"] }],
    would_fit_without: ["a"],
    each_must_give_way: false,
    would_fit_dropping: [:independent, :min_area_m2],
    lists_every_condition: false,
  }

  expect refusal_lines(refusal) == [
    "REFUSED b: other studies are in the way",
    "  blocked by a at p",
    "  would fit without a",
    "  a higher search limit might find that one of those can stay",
    "  would fit if it dropped independent or min_area_m2",
    "  a higher search limit might find a condition to drop",
  ]
}
