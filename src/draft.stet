// An answer that's changed a few plots at a time. Where there's room to spare, this finds an answer
// with a given choice far more quickly than a search. Where it fails, there may still be one.

import ./puzzle { ChoiceId, Puzzle }

pub type Draft {
  puzzle: read Puzzle,
  pub readonly answer: List<ChoiceId>,
  by_habitat_and_role: List<List<List<ChoiceId>>>,
  // For each choice, how many in the answer are that choice or its rival. It's open if none are.
  crowding: List<Int>,
}

pub fn Draft.new(puzzle: Puzzle, answer: [ChoiceId]) -> Draft {
  by_role = List.filled(puzzle.control_role() + 1, List<ChoiceId>())
  var draft = Draft {
    puzzle,
    answer,
    by_habitat_and_role: List.filled(puzzle.habitat_count, by_role),
    crowding: List.filled(puzzle.choices.size, 0),
  }

  for id, choice in puzzle.choices {
    draft.by_habitat_and_role[choice.habitat][choice.role].push(id)
  }

  for id in answer { draft.crowd(id, 1) }
  draft
}

fn Draft.crowd(edit self, id: ChoiceId, change: Int) {
  @crowding[id] += change
  for rival in @puzzle.choices[id].rivals { @crowding[rival] += change }
}

// Puts `wanted` in the answer, and replaces each choice that has to make way with the first that's
// open. Returns false, and changes nothing, if one has no replacement.
pub fn Draft.bring_in(edit self, wanted: ChoiceId) -> Bool {
  if @answer.has(wanted) { return true }

  // It joins a set in its habitat. If there's none, the last set moves there.
  choices = @puzzle.choices
  habitat = choices[wanted].habitat
  size = @puzzle.set_size()
  start = @answer.find_where(id => choices[id].habitat == habitat) else @answer.size - size
  place = start + choices[wanted].role

  @crowd(wanted, 1)
  var displaced = List<Size>()
  for at, id in @answer {
    is_moved = start <= at < start + size and choices[id].habitat != habitat
    if at != place and (is_moved or @crowding[id] > 1) { displaced.push(at) }
  }

  leaving = displaced.map(at => @answer[at]) + [@answer[place]]
  for id in leaving { @crowd(id, -1) }

  var arriving = List<ChoiceId>()
  for at in displaced {
    former = choices[@answer[at]]
    needed = if start <= at < start + size { habitat } else { former.habitat }
    id = @first_open(needed, former.role) else break
    @crowd(id, 1)
    arriving.push(id)
  }

  if arriving.size < displaced.size {
    for id in arriving + [wanted] { @crowd(id, -1) }
    for id in leaving { @crowd(id, 1) }
    return false
  }

  @answer[place] = wanted
  for index, at in displaced { @answer[at] = arriving[index] }
  true
}

fn Draft.first_open(self, habitat: Size, role: Size) -> ChoiceId? {
  @by_habitat_and_role[habitat][role].first_where(id => @crowding[id] == 0)
}
