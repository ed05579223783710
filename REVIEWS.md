# Reviews

## 2027-01-07, at 1ebfd02

**No bug found.** No report broke a rule of SPEC.md, README.md or NOTES.md, and nothing panicked.

### What I tried
- About 22,000 random requests of 6 to 16 plots, at the default search limit and at a low one, against a separate checker that tries every grant. They mixed the four conditions, `protected_until`, tied priorities, drainage loops and exact distances. Grants, reasons, blockers, advice, and the warnings about experiments all agreed.
- Edge and wrongly typed numbers, odd names, repeated JSON keys, other encodings, a file cut short, doubled or reached by a link, a report piped back in, and the library from a new project.
- Forests of up to 4,900 plots, variously with 500 proposals, 1,500 experiments, 800 sets or a 3 km buffer. The slowest took 15 s, and the largest 800 MB.
- Grids filled until nothing more fit, forests with a known grant on disturbed ground, and 2,800 seasons. I ran the 56 seasons that left a proposal undecided again, at ten times the limit.

### For the owner to decide
The written rules allow each of these, but each could hurt a user. The worst is first. "Season N" is `season(N, 15, 25)` from test/seasons.py, with the four conditions taken off every proposal. "The rerun" adds `--search-limit 200000000`.

1. **The rerun that README.md advises can move or refuse a firm grant.** Season 817 exits with 3, and prints proposal 1 as `GRANTED` with no caveat. The rerun refuses it, and gives its plots 7-1 and 4-7 to proposal 21 for overlapping years. In season 2589, proposal 3 is firmly granted 0-2 for 2049-2064. The rerun moves it, and gives 0-2 to proposal 23, which was undecided, for 2045-2055. Each report is sound alone, but a manager who sends the firm letters, and then the rerun's, books a plot twice. Firm grants moved in 8 of the 56 reruns, each time in a report where a firm grant had `is_least_disturbing` false. Should firm grants stay put, or the report say that they may not? README.md now warns of it.
2. **A mistyped `protected_until` silently protects nothing.** Take two matching plots, 100 m apart. An experiment of 2010-2020 compares with one, and a proposal asks to burn one set in 2027-2030. With 2040 on the experiment, the burn is refused. With 204 or 2004, it's granted on the experiment's plot, with no warning. Should a year before the study ends get a warning, or be refused? NOTES.md asks this too.
3. **A refusal that rests on a provisional grant looks final.** Season 223 prints proposals 2 and 24 as plain `REFUSED`, though each would fit without one provisional grant. The rerun grants both. Should such a refusal be marked?
4. **A returning grant's undisturbed plots can be burned.** On those two plots, an experiment compares with both in 2035-2040. A burn in 2027-2030 that recovers in 3 years is granted on one, with no warning. You've ruled that `undisturbed` isn't kept. It's listed because entering firm grants as experiments is also the way to hold them still in item 1.
5. **The order of the map can leave a proposal that fits undecided.** Take a 10 by 10 grid of touching, matching plots, a treatment with no reach, `controls_per_set` 3 and `set_within_m` 0. Listed by rows, up to 25 sets are granted at once. After Python's `random.Random(1).shuffle`, 21 sets are undecided, even at 100 times the limit (58 s). Is that acceptable for a proposal that needs most of its ground?
