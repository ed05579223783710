# Notes

## Rules that must always hold
- **No study spoils another.** A study's plots are protected from its first year through its recovery and its `protected_until`. In those years no other grant uses them, even for comparison, and no other study's buffer or downhill reach touches them, unless both studies are existing experiments. Longer protection never makes a treatment reach further or act longer.
- **All or nothing.** A proposal gets its full number of plot sets for all of its protected years, or none, even when a condition is dropped.
- **Sets are fair comparisons.** The plots in a set match, and a grant's own treatments never reach its comparison plots. An existing experiment whose treatments do gets a warning.
- **Existing experiments are never moved.**
- **Priority wins, and what looks final is final.** A proposal never loses ground to one of lower priority, except that an undecided one may lose it to a provisional grant. Every grant that's decided after an undecided proposal is marked provisional. At any higher search limit, the same request keeps every firm grant exactly, and grants nothing whose refusal was neither provisional nor undecided.
- **Conditions are never bent.** Every grant meets all of its proposal's conditions in the finished report, counting every experiment and every other grant, whichever was decided first. So no study treats a plot before a grant, even a provisional one, needs it undisturbed.
- **A refusal is true.** A proposal is refused only if no choice and grouping of plots would meet its conditions. The refusal names only studies that are in the way, and only conditions without which the proposal would really fit at its turn. Each of those lists is complete, or says that it may be short.
- **Protection can't be lost by a slip.** A request gets no report if an existing experiment has no plot, or if a study's `protected_until` is before its last year.

## Other rules
- An "untouched" comparison plot is one that no treatment reaches while it's protected, so the plots in a set needn't have the same history. Unless its study asks for `undisturbed`, a lower priority may treat it, if that recovers before the study begins.
- An undecided proposal is told of its blockers too, though it might fit beside them.
- A refusal may name a provisional grant as a blocker.
- Where several groups of blockers would each make room, the one named spares existing experiments first, and then higher priorities, unless `each_must_give_way` is false.
- Among equally disturbed plots, the search favors treated plots that rule out the fewest others, and the nearest comparison plots. If sets with `set_within_m` are hard to fit, their comparison plots may be those that rule out the fewest too. Nothing is random, so the same request gives the same report.
- For `set_within_m` and `min_area_m2`, `null` is the same as leaving one out.
- Names, soils, trees and drainages are compared exactly, so "Loam" isn't "loam". An experiment and a proposal can't share a name.
