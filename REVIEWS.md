# Reviews

## 2027-01-07, at 1ebfd02

**No bug found.** No report broke a rule of SPEC.md, README.md or NOTES.md, and nothing panicked.

### What I tried
- About 22,000 random requests of 6 to 16 plots, at the default search limit and at a low one, against a separate checker that tries every grant. They mixed the four conditions, `protected_until`, tied priorities, drainage loops and exact distances. Grants, reasons, blockers, advice, and the warnings about experiments all agreed.
- Edge and wrongly typed numbers, odd names, repeated JSON keys, other encodings, a file cut short, doubled or reached by a link, a report piped back in, and the library from a new project.
- Forests of up to 4,900 plots, variously with 500 proposals, 1,500 experiments, 800 sets or a 3 km buffer. The slowest took 15 s, and the largest 800 MB.
- Grids filled until nothing more fit, forests with a known grant on disturbed ground, and 2,800 seasons. I ran the 56 seasons that left a proposal undecided again, at ten times the limit.

### For the owner to decide
The written rules allow each of these, but each could hurt a user. The worst is first. "Season N" is `season(N, 15, 25)` from test/seasons.py, with the four conditions taken off every proposal. "The rerun" adds `--search-limit 200000000`.

1. **The rerun that README.md advises can move or refuse a firm grant.** Season 817 exits with 3, and prints proposal 1 as `GRANTED` with no caveat. The rerun refuses it, and gives its plots 7-1 and 4-7 to proposal 21 for overlapping years. In season 2589, proposal 3 is firmly granted 0-2 for 2049-2064. The rerun moves it, and gives 0-2 to proposal 23, which was undecided, for 2045-2055. Each report is sound alone, but a manager who sends the firm letters, and then the rerun's, books a plot twice. Firm grants moved in 8 of the 56 reruns, each time in a report where a firm grant had `is_least_disturbing` false. Should firm grants stay put, or the report say that they may not? README.md now warns of it.
2. **A mistyped `protected_until` silently protects nothing.** Take two matching plots, 100 m apart. An experiment of 2010-2020 compares with one, and a proposal asks to burn one set in 2027-2030. With 2040 on the experiment, the burn is refused. With 204 or 2004, it's granted on the experiment's plot, with no warning. Should a year before the study ends get a warning, or be refused? NOTES.md asks this too.
3. **A refusal that rests on a provisional grant looks final.** Season 223 prints proposals 2 and 24 as plain `REFUSED`, though each would fit without one provisional grant. The rerun grants both. Should such a refusal be marked?
4. **A returning grant's undisturbed plots can be burned.** On those two plots, an experiment compares with both in 2035-2040. A burn in 2027-2030 that recovers in 3 years is granted on one, with no warning. You've ruled that `undisturbed` isn't kept. It's listed because entering firm grants as experiments is also the way to hold them still in item 1.
5. **The order of the map can leave a proposal that fits undecided.** Take a 10 by 10 grid of touching, matching plots, a treatment with no reach, `controls_per_set` 3 and `set_within_m` 0. Listed by rows, up to 25 sets are granted at once. After Python's `random.Random(1).shuffle`, 21 sets are undecided, even at 100 times the limit (58 s). Is that acceptable for a proposal that needs most of its ground?

## 2027-01-07, at 35505fb

**One bug, of speed.** I saw no wrong answer and no panic.

### What I tried
I looked where the last review didn't: at forests too large to check by trying every grant, and at large proposals on crowded ground.
- 8,000 requests of up to 99 plots, each at five search limits, as given and then shuffled, rotated and moved. Whatever two reports called certain, they agreed on. Taking out the studies in `would_fit_without` never left a certain refusal.
- 300 single proposals of up to 8 treatments on 144 to 1,600 plots, for time, and a season on 19,600 plots (10 s).
- 1,500 forests with one small proposal, for disturbed ground that the grant missed.
- The 1,028 grants of 150 seasons, entered again as experiments. They raised no new warning.
- A `set_within_m` too large to matter. It changed who was granted or undecided in 43 of 60 seasons. The rules allow a different choice among equally good plots, so I don't count it.
- A slow pipe, odd file names, a full disk, very deep JSON, and the least and greatest search limits.

"Grid N" below is N by N matching plots, 100 m square, with 10 m between neighbors. They're listed by rows and named `x-y`, and each drains to `x-(y-1)`. The treatments are the three in test/seasons.py, and proposals are for 2027-2030.

### Bug: refusing a large proposal takes minutes, though the refusal is certain in seconds
**Input.** Grid 50, with 300 experiments of 2020-2035. With Python's `held = random.Random(0).sample(plots, 600)`, experiment n burns `held[2*n]` and compares with `held[2*n+1]`. Five proposals of priority 1 ask for 28, 29, 30, 31 and 32 sets of all three treatments, with `independent` and `set_within_m` 500.

**The right answer** is five `blocked` refusals, in seconds. With `--search-limit 200000` the program gives just that in 13 s, with every experiment in `blocked_by` and a complete (empty) `would_fit_dropping`. README.md leads a manager to expect about 3 minutes for 500 proposals on twice as many plots.

**What it did.** At the default limit it took 265 s for the same five refusals, blockers and conditions. The extra four minutes took `would_fit_without` from 122-145 studies to 122-137, and made one of the lists longer. A single proposal shows it too:

| Grid | Experiments | Sets | Default limit | Limit 200000 | Studies in `would_fit_without`, default and low |
|-|-|-|-|-|-|
| 50 | 300 | 30 | 65 s | 3 s | 126 and 122 |
| 70 | 600 | 30 | 96 s | 8 s | 131 and 240 |
| 70 | 600 | 60 | 200 s | 13 s | 269 and 368 |

The times are from a four-core machine that was running up to four requests at once.

### For the owner to decide
README.md names both gaps, and the report flags them, but each could hurt a user.

1. **A small grant can burn undisturbed ground that it doesn't need.** On grid 15, mark the plots of `random.Random(3).sample(plots, 18)` as disturbed, and ask for 5 sets of all three treatments. The search gives up in 0.05 s, and burns the undisturbed 0-0, with `is_least_disturbing` false. Ten times the limit takes 0.4 s, and treats only disturbed ground. In 8 of my 1,500 forests, a grant treated 1 to 4 undisturbed plots where none was needed. The grant is firm and the exit code is 0, and a burn can't be undone. Should the default try harder here?
2. **On a crowded forest, `would_fit_without` is too long to act on, and a higher limit can lengthen it.** It names over a hundred studies in each row of the table, with `each_must_give_way` false. In the second row it names 178 at limit 0 and 240 at 200000. Is such a list worth giving, and should a higher limit be allowed to give a worse one?
