// The search's steps for sets whose plots have to be close together. It then matters which set a
// plot is in, so comparison plots are picked too, and a plot that fails in one set may suit
// another.

part of search

// A set that has been begun. `mates` has every choice that could still join it, and some that have
// since been closed.
type Group { members: List<ChoiceId>, mates: List<ChoiceId> }

// What it takes to undo a pick's place in its group.
type Join { group: Size, mates_before: List<ChoiceId>, passed_over_before: Size }

type Grouping {
  first_role: Size,  // The search begins every set with this one.
  groups: List<Group> = [],
  joins: List<Join> = [],  // One for each pick.
  // Each group and choice that have been tried together since the picks before them were made.
  passed_over: List<(Size, ChoiceId)> = [],
}

// A role that a group has yet to fill, and how many more choices it has for that than it needs.
type Gap { group: Size, role: Size, missing: Int, spare: Int }

// Searches just the choices that some set could use. Without the others, the stock is nearer the
// truth, and more stands come apart.
fn fit_usable(puzzle: Puzzle, limit: WorkLimit, without: [ChoiceId]) -> Attempt {
  closed = Set.of(without)
  one_set = Subpuzzle(puzzle, puzzle.ids().filter(id => not closed.has(id)), sets: 1)
  var probe = Probe.new(one_set.puzzle, limit)
  usable = one_set.puzzle.ids().filter(id => probe.fit_around(id) is not :impossible)

  var smaller = Subpuzzle(puzzle, one_set.to_whole(usable), puzzle.sets)
  smaller.puzzle.split_habitats()
  var attempt = fit_in_each_order(edit smaller.puzzle, limit)
  if edit attempt.outcome is :found(answer) { answer = smaller.to_whole(answer) }
  attempt.after(probe.work)
}

fn fit_in_each_order(edit puzzle: Puzzle, limit: WorkLimit) -> Attempt {
  var attempt = Attempt { outcome: :gave_up }
  for order in FillOrder.all {
    puzzle.fill_order = order
    var search = Search.new(puzzle)
    attempt = search.run(limit).or_else(() => fit_by_region(puzzle, limit, [])).after(attempt.work)
    if attempt.outcome is not :gave_up { break }
  }

  attempt
}

// Moves each set in turn to the most disturbed ground that the others leave open. A search of all
// the sets at once seldom gets back to its first few within its limit.
fn improve_each_set(puzzle: Puzzle, edit answer: List<ChoiceId>, limit: WorkLimit) {
  size = puzzle.set_size()
  for start in 0..answer.size by size {
    one_set = Subpuzzle.beside(puzzle, staying: answer[..start] + answer[start + size..])
    present = one_set.from_whole(answer[start..start + size])
    improved = improve(one_set.puzzle, present, limit / puzzle.sets)
    for at, id in one_set.to_whole(improved.answer) { answer[start + at] = id }
  }
}

// Picks the next plot, or returns false if a set can't be filled. The gap with the least to spare
// goes first.
fn Search.grow_groups(edit self, prefers_disturbed: Bool) -> Bool {
  gaps = @gaps().filter(gap => not @can_wait(gap))
  gap = gaps.min_by(gap => gap.spare) else return @begin_group(prefers_disturbed)
  if gap.spare < 0 { return false }

  group = @grouping.groups[gap.group]
  open = group.mates.filter(id => @is_open_as(gap.role, id))
  best = if gap.role == @puzzle.control_role() and @puzzle.fill_order is not :set_by_set {
    open.min_by(id => (@control_rank(id, group.members[0]), id))
  } else {
    open.min_by(id => @rank(id, prefers_disturbed))
  }

  id = best else panic("the gap has enough choices")
  @pick(id)
  @grouping.join(gap.group, id, @open_mates(id, @grouping.groups[gap.group].mates))
  true
}

// Whether to begin another set before filling this gap. One in the first role never waits, since
// a choice that fails to begin a set is closed to the others.
fn Search.can_wait(self, gap: Gap) -> Bool {
  if @grouping.groups.size == @puzzle.sets or gap.spare <= 0 { return false }
  match @puzzle.fill_order {
    :set_by_set => false
    :scarcest_first => gap.role != @grouping.first_role
    :controls_last => gap.role == @puzzle.control_role()
  }
}

fn Search.begin_group(edit self, prefers_disturbed: Bool) -> Bool {
  id = @best_open(@grouping.first_role, none, prefers_disturbed) else return false
  @pick(id)
  @grouping.groups.push(Group { members: [], mates: [] })
  @grouping.join(@grouping.groups.size - 1, id, @open_mates(id, @puzzle.ids()))
  true
}

// Begins a set with a choice that the search never takes back. Its rivals have to be closed.
fn Search.insist_on(edit self, id: ChoiceId) {
  @states[id] = :picked
  @grouping.groups.push(Group { members: [id], mates: @open_mates(id, @puzzle.ids()) })
}

fn Search.gaps(self) -> List<Gap> {
  var gaps = List<Gap>()
  for at, group in @grouping.groups {
    for role in 0..=@puzzle.control_role() {
      missing = @puzzle.places(role) - group.members.count(id => @puzzle.choices[id].role == role)
      if missing == 0 { continue }
      spare = group.mates.count(id => @is_open_as(role, id)) - missing
      gaps.push(Gap { group: at, role, missing, spare })
    }
  }

  gaps
}

// A gap takes undisturbed plots if its own mates have too few disturbed ones, however many the rest
// of the habitat has.
fn Search.count_gaps(self, edit stocks: [Stock]) {
  choices = @puzzle.choices
  for gap in @gaps() {
    group = @grouping.groups[gap.group]
    disturbed = group.mates.count(id => @is_open_as(gap.role, id) and choices[id].is_disturbed)
    edit stock = stocks[choices[group.members[0]].habitat]
    stock.count_undisturbed(gap.role, max(0, gap.missing - disturbed), @puzzle)
  }
}

fn Search.open_mates(self, id: ChoiceId, among: [ChoiceId]) -> List<ChoiceId> {
  among.filter(other => @states[other] is :open and @puzzle.are_mates(id, other))
}

// Takes the last pick out of its group. If it began the group, it has been tried with every mate,
// and is closed. Otherwise it stays open to the other groups.
fn Search.leave_group(edit self, id: ChoiceId) {
  @wasted_work += @grouping.groups.sum(group => group.mates.size)
  group = @grouping.undo_join()
  if @grouping.groups[group].members.is_empty() {
    @grouping.groups.truncate(group)
    @close(id)
  } else {
    @grouping.groups[group].mates.retain(mate => mate != id)
    @grouping.passed_over.push((group, id))
    @states[id] = :open
  }
}

fn Grouping.join(edit self, group: Size, id: ChoiceId, take mates: List<ChoiceId>) {
  @groups[group].members.push(id)
  mates_before = replace(edit @groups[group].mates, mates)
  @joins.push(Join { group, mates_before, passed_over_before: @passed_over.size })
}

// Returns the group that was joined. What failed after that pick may work without it.
fn Grouping.undo_join(edit self) -> Size {
  Join { group, mates_before, passed_over_before } = @joins.pop() else panic("each pick has a join")
  for (other, id) in @passed_over.split_off(passed_over_before) { @groups[other].mates.push(id) }
  _ = @groups[group].members.pop()
  @groups[group].mates = mates_before
  group
}

fn Grouping.is_complete(self, puzzle: Puzzle) -> Bool {
  @groups.size == puzzle.sets and @groups.all(group => group.members.size == puzzle.set_size())
}

fn Grouping.answer(self, puzzle: Puzzle) -> List<ChoiceId> {
  @groups.flat_map(group => group.members.sorted_by(id => puzzle.choices[id].role))
}
