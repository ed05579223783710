// Counts what each habitat still has to offer, so that the search can abandon a branch early. Each
// bound here has to be optimistic, or the search would miss answers.

import ../forest { PlotId }
import ../puzzle { Choice, Puzzle }

// How many undisturbed plots an answer uses. Fewer treated is better, and then fewer in all.
pub data Cost { treated: Int, in_all: Int }
Cost is Ordered

// The choices in one habitat that are picked or still open.
pub type Stock {
  by_role: List<Int>,
  disturbed_controls: Int = 0,
  sets_begun: Int = 0,
  undisturbed_picks: Int = 0,  // Just those to treat.
  undisturbed_control_picks: Int = 0,
  plots: PlotCount = PlotCount {},
  disturbed_plots: PlotCount = PlotCount {},
  disturbed_plots_to_treat: PlotCount = PlotCount {},
}

// Counts different plots, which have to come in order.
type PlotCount { count: Int = 0, last: PlotId? = none }

fn PlotCount.add(edit self, plot: PlotId) {
  if @last != plot { @count += 1 }
  @last = plot
}

pub fn Stock.new(puzzle: Puzzle) -> Stock {
  Stock { by_role: List.filled(puzzle.control_role() + 1, 0) }
}

pub fn Stock.add(edit self, choice: Choice, is_picked: Bool, puzzle: Puzzle) {
  @by_role[choice.role] += 1
  @plots.add(choice.plot)
  if is_picked and choice.role == 0 { @sets_begun += 1 }
  if is_picked and not choice.is_disturbed { @count_undisturbed(choice.role, 1, puzzle) }
  if not choice.is_disturbed { return }

  @disturbed_plots.add(choice.plot)
  if choice.role == puzzle.control_role() {
    @disturbed_controls += 1
  } else {
    @disturbed_plots_to_treat.add(choice.plot)
  }
}

// Counts undisturbed plots that have been picked, or will have to be.
pub fn Stock.count_undisturbed(edit self, role: Size, count: Int, puzzle: Puzzle) {
  if role == puzzle.control_role() {
    @undisturbed_control_picks += count
  } else {
    @undisturbed_picks += count
  }
}

// The most sets that the habitat could hold if no more choices were closed.
fn Stock.most_sets(self, puzzle: Puzzle) -> Int {
  controls = @by_role[puzzle.control_role()]
  var most = min(@plots.count / puzzle.set_size(), controls / puzzle.controls_per_set)
  for count in @by_role[..puzzle.treated_per_set] { most = min(most, count) }
  most
}

pub fn has_room(puzzle: Puzzle, stocks: [Stock]) -> Bool {
  stocks.all(stock => stock.sets_begun <= stock.most_sets(puzzle))
    and stocks.sum(stock => stock.most_sets(puzzle)) >= puzzle.sets
}

// No answer from here costs less. Once the search has made every pick, this is the exact cost.
pub fn least_cost(puzzle: Puzzle, stocks: [Stock]) -> Cost {
  var treated = Demand { per_set: puzzle.treated_per_set }
  var controls = Demand { per_set: puzzle.controls_per_set }
  var all = Demand { per_set: puzzle.set_size() }
  for stock in stocks {
    most_sets = stock.most_sets(puzzle)
    forced_controls = max(
      stock.undisturbed_control_picks,
      stock.sets_begun * puzzle.controls_per_set - stock.disturbed_controls,
    )
    treated.add(most_sets, stock.disturbed_plots_to_treat.count, stock.undisturbed_picks)
    controls.add(most_sets, stock.disturbed_controls, forced_controls)
    all.add(most_sets, stock.disturbed_plots.count, stock.undisturbed_picks + forced_controls)
  }

  least_treated = treated.least_undisturbed(puzzle.sets)
  in_all =
    max(least_treated + controls.least_undisturbed(puzzle.sets), all.least_undisturbed(puzzle.sets))

  Cost { treated: least_treated, in_all }
}

// The need for one kind of plot, over all habitats.
type Demand { per_set: Int, most_disturbed: Int = 0, surely_undisturbed: Int = 0 }

fn Demand.add(edit self, most_sets: Int, disturbed: Int, surely_undisturbed: Int) {
  @most_disturbed += min(disturbed, most_sets * @per_set - surely_undisturbed)
  @surely_undisturbed += surely_undisturbed
}

fn Demand.least_undisturbed(self, sets: Int) -> Int {
  max(@surely_undisturbed, sets * @per_set - @most_disturbed)
}
