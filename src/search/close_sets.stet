// The search's steps for sets whose plots have to be close together. It then matters which set a
// plot is in, so comparison plots are picked too, and a plot that fails in one set may suit
// another.

import ../puzzle { ChoiceId, Puzzle }
import ./backtracking { Sets }
import ./board { Board }
import ./stock { Stock }

// A set that has been begun. `mates` has every choice that could still join it, and some that have
// since been closed.
type Group { members: List<ChoiceId>, mates: List<ChoiceId> }

// What it takes to undo a pick's place in its group.
type Join { group: Size, mates_before: List<ChoiceId>, passed_over_before: Size }

internal type CloseSets {
  first_role: Size,  // The search begins every set with this one.
  groups: List<Group> = [],
  joins: List<Join> = [],  // One for each pick.
  // Each group and choice that have been tried together since the picks before them were made.
  passed_over: List<(Size, ChoiceId)> = [],
}

// A role that a group has yet to fill, and how many more choices it has for that than it needs.
type Gap { group: Size, role: Size, missing: Int, spare: Int }

pub CloseSets is Sets {
  fn new(puzzle: Puzzle) -> CloseSets { CloseSets { first_role: puzzle.first_role() } }

  fn insist_on(edit self, edit board: Board, wanted: ChoiceId) {
    board.pin(wanted)
    @groups.push(Group { members: [wanted], mates: open_mates(board, wanted, board.puzzle.ids()) })
  }

  // The gap with the least to spare goes first.
  fn step_forward(edit self, edit board: Board, prefers_disturbed: Bool) -> Bool {
    gaps = @gaps(board).filter(gap => not @can_wait(board.puzzle, gap))
    gap = gaps.min_by(gap => gap.spare) else return @begin_group(edit board, prefers_disturbed)
    if gap.spare < 0 { return false }

    id = @best_for(board, gap, prefers_disturbed)
    board.pick(id)
    @join(gap.group, id, open_mates(board, id, @groups[gap.group].mates))
    true
  }

  // If it began its group, it has been tried with every mate, and is closed. Otherwise it stays
  // open to the other groups.
  fn pass_over(edit self, edit board: Board, id: ChoiceId) {
    board.wasted_work += @groups.sum(group => group.mates.size)
    group = @undo_join()
    if @groups[group].members.is_empty() {
      @groups.truncate(group)
      board.close(id)
    } else {
      @groups[group].mates.retain(mate => mate != id)
      @passed_over.push((group, id))
    }
  }

  // A gap takes undisturbed plots if its own mates have too few disturbed ones, however many the
  // rest of the habitat has.
  fn count_gaps(self, board: Board, edit stocks: [Stock]) {
    choices = board.puzzle.choices
    for gap in @gaps(board) {
      group = @groups[gap.group]
      disturbed =
        group.mates.count(id => board.is_open_as(gap.role, id) and choices[id].is_disturbed)
      edit stock = stocks[choices[group.members[0]].habitat]
      stock.count_undisturbed(gap.role, max(0, gap.missing - disturbed), board.puzzle)
    }
  }

  fn is_complete(self, board: Board) -> Bool {
    puzzle = board.puzzle
    @groups.size == puzzle.sets and @groups.all(group => group.members.size == puzzle.set_size())
  }

  fn answer(self, board: Board) -> List<ChoiceId> {
    @groups.flat_map(group => group.members.sorted_by(id => board.puzzle.choices[id].role))
  }
}

fn CloseSets.gaps(self, board: Board) -> List<Gap> {
  puzzle = board.puzzle
  var gaps = List<Gap>()
  for at, group in @groups {
    for role in 0..=puzzle.control_role() {
      missing = puzzle.places(role) - group.members.count(id => puzzle.choices[id].role == role)
      if missing == 0 { continue }
      spare = group.mates.count(id => board.is_open_as(role, id)) - missing
      gaps.push(Gap { group: at, role, missing, spare })
    }
  }

  gaps
}

// Whether to begin another set before filling this gap. One in the first role never waits, since
// a choice that fails to begin a set is closed to the others.
fn CloseSets.can_wait(self, puzzle: Puzzle, gap: Gap) -> Bool {
  if @groups.size == puzzle.sets or gap.spare <= 0 { return false }
  match puzzle.fill_order {
    :set_by_set => false
    :scarcest_first => gap.role != @first_role
    :controls_last => gap.role == puzzle.control_role()
  }
}

fn CloseSets.best_for(self, board: Board, gap: Gap, prefers_disturbed: Bool) -> ChoiceId {
  puzzle = board.puzzle
  group = @groups[gap.group]
  open = group.mates.filter(id => board.is_open_as(gap.role, id))
  best = if gap.role == puzzle.control_role() and puzzle.fill_order is not :set_by_set {
    open.min_by(id => (board.control_rank(id, group.members[0]), id))
  } else {
    open.min_by(id => board.rank(id, prefers_disturbed))
  }

  best else panic("the gap has enough choices")
}

fn CloseSets.begin_group(edit self, edit board: Board, prefers_disturbed: Bool) -> Bool {
  id = board.best_open(@first_role, none, prefers_disturbed) else return false
  board.pick(id)
  @groups.push(Group { members: [], mates: [] })
  @join(@groups.size - 1, id, open_mates(board, id, board.puzzle.ids()))
  true
}

fn open_mates(board: Board, id: ChoiceId, among: [ChoiceId]) -> List<ChoiceId> {
  among.filter(other => board.is_open(other) and board.puzzle.are_mates(id, other))
}

fn CloseSets.join(edit self, group: Size, id: ChoiceId, take mates: List<ChoiceId>) {
  @groups[group].members.push(id)
  mates_before = replace(edit @groups[group].mates, mates)
  @joins.push(Join { group, mates_before, passed_over_before: @passed_over.size })
}

// Returns the group that was joined. What failed after that pick may work without it.
fn CloseSets.undo_join(edit self) -> Size {
  Join { group, mates_before, passed_over_before } = @joins.pop() else panic("each pick has a join")
  for (other, id) in @passed_over.split_off(passed_over_before) { @groups[other].mates.push(id) }
  _ = @groups[group].members.pop()
  @groups[group].mates = mates_before
  group
}
