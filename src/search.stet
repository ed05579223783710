// Finds all of a proposal's sets at once, by backtracking.
//
// Only treated plots are searched for. Comparison plots never interfere with each other, so it's
// enough to count those that are still open, and hand them out at the end.

import ./puzzle { ChoiceId, Puzzle }

// The problem is NP-hard, so a search may give up. Its limit is on wasted work, counted in looks
// at a choice, so that a large proposal isn't cut off just for being large.
pub type WorkLimit = Int where it >= 0
pub const default_work_limit = 20_000_000

pub type Outcome =
  | found(List<ChoiceId>)  // In the order that `Proposal.is_filled_by` expects.
  | impossible
  | gave_up

// Looks for any answer.
pub fn fit(puzzle: Puzzle, limit: WorkLimit) -> Outcome {
  var search = Search.new(puzzle)
  loop {
    if search.has_room(search.take_stock()) {
      if search.is_complete() { return :found(search.answer()) }
      if search.step_forward() { continue }
    }

    if not search.step_back() { return :impossible }
    if search.wasted_work > limit { return :gave_up }
  }
}

type State = open | picked | closed

// `closed_before` is how many choices were closed when this one was picked.
type Pick { id: ChoiceId, closed_before: Size }

type Search {
  puzzle: read Puzzle,
  states: List<State>,
  open_rivals: List<Int>,       // For each choice, how many of its rivals aren't closed.
  picks: List<Pick> = [],       // Treated plots, a set at a time.
  closed: List<ChoiceId> = [],  // In the order that they were closed, for undoing.
  wasted_work: Int = 0,
}

fn Search.new(puzzle: Puzzle) -> Search {
  Search {
    puzzle,
    states: List.filled(puzzle.choices.size, State.open),
    open_rivals: puzzle.choices.map(choice => Int(choice.rivals.size)),
  }
}

fn Search.close(edit self, id: ChoiceId) {
  if @states[id] is :closed { return }
  @states[id] = :closed
  @closed.push(id)
  for rival in @puzzle.choices[id].rivals { @open_rivals[rival] -= 1 }
}

fn Search.reopen(edit self, id: ChoiceId) {
  @states[id] = :open
  for rival in @puzzle.choices[id].rivals { @open_rivals[rival] += 1 }
  @wasted_work += @puzzle.choices[id].rivals.size
}

// Picks the next treated plot, or returns false if none is open. The one that closes the fewest
// others goes first, which keeps a study compact and leaves the most room for its other sets.
fn Search.step_forward(edit self) -> Bool {
  role = @picks.size % @puzzle.treated_per_set
  habitat = @picks.get(@picks.size - role).map(first => @puzzle.choices[first.id].habitat)
  var best: ChoiceId? = none
  for id, choice in @puzzle.choices {
    if @states[id] is not :open or choice.role != role { continue }
    if habitat is some(needed) and choice.habitat != needed { continue }
    if best is not some(other) or @open_rivals[id] < @open_rivals[other] { best = id }
  }

  id = best else return false
  @picks.push(Pick { id, closed_before: @closed.size })
  @states[id] = :picked
  for rival in @puzzle.choices[id].rivals { @close(rival) }
  true
}

// Takes back the last pick, or returns false if there is none. That choice is then closed for the
// later sets too: an answer that used it there would just be a reordering of one already tried.
fn Search.step_back(edit self) -> Bool {
  last = @picks.pop() else return false
  for id in @closed.split_off(last.closed_before) { @reopen(id) }
  @close(last.id)
  @wasted_work += @puzzle.choices.size
  true
}

fn Search.is_complete(self) -> Bool { @picks.size / @puzzle.treated_per_set == @puzzle.sets }

// What one habitat still has to offer, counting what's been picked there.
type Stock { sets_begun: Int = 0, plots: Int = 0, by_role: List<Int> }

fn Search.take_stock(self) -> List<Stock> {
  empty = Stock { by_role: List.filled(@puzzle.control_role() + 1, 0) }
  var stocks = List.filled(@puzzle.habitat_count, empty), last_plot: Int? = none
  for id, choice in @puzzle.choices {
    if @states[id] is :closed { continue }
    edit stock = stocks[choice.habitat]
    stock.by_role[choice.role] += 1
    if @states[id] is :picked and choice.role == 0 { stock.sets_begun += 1 }
    if last_plot != choice.plot { stock.plots += 1 }
    last_plot = choice.plot
  }

  stocks
}

// The most sets that the habitat could hold if no more choices were closed.
fn Stock.most_sets(self, puzzle: Puzzle) -> Int {
  controls = @by_role[puzzle.control_role()]
  var most = min(@plots / puzzle.set_size(), controls / puzzle.controls_per_set)
  for count in @by_role[..puzzle.treated_per_set] { most = min(most, count) }
  most
}

fn Search.has_room(self, stocks: [Stock]) -> Bool {
  stocks.all(stock => stock.sets_begun <= stock.most_sets(@puzzle))
    and stocks.sum(stock => stock.most_sets(@puzzle)) >= @puzzle.sets
}

// Completes each set with the nearest comparison plots that are left.
fn Search.answer(self) -> List<ChoiceId> {
  choices = @puzzle.choices
  var controls = List.filled(@puzzle.habitat_count, List<ChoiceId>())
  for id, choice in choices {
    if @states[id] is :open and choice.role == @puzzle.control_role() {
      controls[choice.habitat].push(id)
    }
  }

  var answer = List<ChoiceId>()
  for treated in @picks.chunks(@puzzle.treated_per_set) {
    for pick in treated { answer.push(pick.id) }
    first = choices[treated[0].id]
    edit left = controls[first.habitat]
    for _ in 0..@puzzle.controls_per_set {
      nearest = left.find_min_by(id => choices[id].bounds.squared_distance(first.bounds))
        else panic("has_room counted enough comparison plots")
      answer.push(left.remove(nearest))
    }
  }

  answer
}
