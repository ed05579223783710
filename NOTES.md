# Notes

## Rules that must always hold
1. No treatment's buffer or downhill reach touches another study's plot during that study or its recovery period.
2. No plot is granted while another study holds it.
3. A proposal gets its full number of plot sets, or none.
4. The plots in a set match, and a grant's own treatments never reach its comparison plots. An existing experiment whose treatments do gets a warning.
5. Existing experiments are never moved.
6. A proposal never loses ground to one of lower priority, except that an undecided one may lose it to a provisional grant.
7. A refusal names the studies in the way, or says that its list may be short. It names no study that isn't in the way.
8. A grant that isn't marked provisional was never decided after a proposal that's undecided.
9. Every existing experiment in a request that gets a report protects at least one plot.
10. Every grant meets all of its proposal's conditions in the finished report, counting every experiment and every other grant, whichever was decided first. So no study treats a plot before a grant, even a provisional one, needs it undisturbed.
11. A proposal is refused only if no choice and grouping of plots would meet its conditions.
12. A condition is named as one to drop only if the proposal would then really fit at its turn. A refusal names every such condition, or says that its list may be short.
13. From a study's first year through its `protected_until`, no other grant uses or reaches its plots. A proposal gets plots for all of those years or none, even when a condition is dropped.
14. `protected_until` never changes where a treatment reaches, or for how long.
15. At any higher search limit, the same request keeps every firm grant exactly.
16. No request gets a report if a study's `protected_until` is before its last year.
17. A refusal that's neither provisional nor undecided never becomes a grant at a higher limit.

## Other rules
- A study's "required recovery period" is the longest recovery time among its own treatments. All of its plots, comparison plots too, stay protected at least until that has passed, whatever its `protected_until`.
- A treatment still reaches its neighbors after its study ends, until its own recovery time has passed.
- Unless its proposal asks for `undisturbed`, a comparison plot may have been disturbed in the past. "Untouched" means that no treatment reaches it while it's protected, and plots in a set needn't have the same history. Disturbed plots are preferred for comparison too, and a lower priority may treat such a study's comparison plot if that recovers before the study begins.
- A plot belongs to one study at a time, so two studies can't share a comparison plot.
- If existing experiments already spoil each other, the clash is reported and the proposals are decided as usual.
- A study blocks a proposal when it clashes with some whole grant that the proposal could have had in an empty forest. Its absence alone needn't make room. An undecided proposal is told of such studies too, though it might fit beside them.
- If the search can't tell whether a study is in the way, it isn't named. If the proposal surely doesn't fit, the command still exits with 0.
- If the search can't tell whether a proposal fits, it's undecided, and the command exits with 3. Later proposals are still decided, and their grants are provisional. A refusal may name a provisional grant as a blocker.
- A study's plots that get the same treatment may be within each other's reach, unless it asks for `independent`. Plots that get different treatments may not.
- For `set_within_m` and `min_area_m2`, `null` is the same as leaving one out.
- A grant is never rearranged to make room for a proposal of lower priority.
- Among equally disturbed plots, the search favors treated plots that rule out the fewest others, and the nearest comparison plots. If sets with `set_within_m` are hard to fit, their comparison plots may be those that rule out the fewest too. Nothing is random, so the same request gives the same report.
- Where several groups of blockers would each make room, the one named spares existing experiments first, and then higher priorities, unless `each_must_give_way` is false.
- Names, soils, trees and drainages are compared exactly, so "Loam" isn't "loam". An experiment and a proposal can't share a name.
