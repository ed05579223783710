// An answer that's changed a few plots at a time. Where there's room to spare, this finds an answer
// with a given choice far more quickly than a search. Where it fails, there may still be one.

import ../puzzle { ChoiceId, Puzzle }

pub type Draft {
  puzzle: read Puzzle,
  pub readonly answer: List<ChoiceId>,
  by_habitat_and_role: List<List<List<ChoiceId>>>,
  // For each choice, how many in the answer are that choice or its rival. It's open if none are.
  crowding: List<Int>,
}

pub fn Draft.new(puzzle: Puzzle, answer: [ChoiceId]) -> Draft {
  by_role = List.filled(puzzle.control_role() + 1, List<ChoiceId>())
  var draft = Draft {
    puzzle,
    answer,
    by_habitat_and_role: List.filled(puzzle.habitat_count, by_role),
    crowding: List.filled(puzzle.choices.size, 0),
  }

  for id, choice in puzzle.choices {
    draft.by_habitat_and_role[choice.habitat][choice.role].push(id)
  }

  for id in answer { draft.crowd(id, 1) }
  draft
}

fn Draft.crowd(edit self, id: ChoiceId, change: Int) {
  @crowding[id] += change
  for rival in @puzzle.choices[id].rivals { @crowding[rival] += change }
}

// Puts `wanted` in the answer, and replaces each choice that has to make way with the first that's
// open. Returns false, and changes nothing, if one has no replacement.
pub fn Draft.bring_in(edit self, wanted: ChoiceId) -> Bool {
  if @answer.has(wanted) { return true }

  // It joins a set that has a mate for it. If there's none, the last set moves there.
  choices = @puzzle.choices
  habitat = choices[wanted].habitat
  size = @puzzle.set_size()
  mate = @answer.find_where(id => @puzzle.are_mates(id, wanted)) else @answer.size - size
  start = mate - mate % size
  place = start + choices[wanted].role

  @crowd(wanted, 1)
  var displaced = List<Size>()
  for at, id in @answer {
    is_moved = start <= at < start + size and not @puzzle.are_mates(id, wanted)
    if at != place and (is_moved or @crowding[id] > 1) { displaced.push(at) }
  }

  leaving = displaced.map(at => @answer[at]) + [@answer[place]]
  for id in leaving { @crowd(id, -1) }

  var arriving = List<ChoiceId>()
  @answer[place] = wanted
  for index, at in displaced {
    former = choices[@answer[at]]
    needed = if start <= at < start + size { habitat } else { former.habitat }
    id = @by_habitat_and_role[needed][former.role].first_where(
      open => @crowding[open] == 0 and @suits_set(open, at / size, displaced[index..])
    ) else break
    @crowd(id, 1)
    @answer[at] = id
    arriving.push(id)
  }

  if arriving.size < displaced.size {
    for id in arriving + [wanted] { @crowd(id, -1) }
    for id in leaving { @crowd(id, 1) }
    for index, at in displaced + [place] { @answer[at] = leaving[index] }
    return false
  }

  true
}

// Whether a choice in a set's habitat is close enough to all of the set but its `vacant` places.
fn Draft.suits_set(self, id: ChoiceId, set: Int, vacant: [Size]) -> Bool {
  if not @puzzle.has_close_sets() { return true }
  size = @puzzle.set_size()
  for at in set * size..(set + 1) * size {
    if not vacant.has(Size(at)) and not @puzzle.are_mates(id, @answer[at]) { return false }
  }

  true
}
