// A puzzle that's cut down to some of its choices, so that a search looks at no others.

import ../puzzle { Choice, ChoiceId, Puzzle }

pub type Subpuzzle {
  pub puzzle: Puzzle,         // Its choices and habitats are numbered afresh.
  whole_ids: List<ChoiceId>,  // The number that each of its choices has in the whole puzzle.
}

pub fn Subpuzzle.new(whole: Puzzle, take ids: List<ChoiceId>, sets: Int) -> Subpuzzle {
  require ids.is_sorted()

  var new_ids = Map<ChoiceId, ChoiceId>(), habitats = Map<Size, Size>()
  for at, id in ids { new_ids[id] = at }

  var choices = List<Choice>()
  for id in ids {
    choice = whole.choices[id]
    unused_number = habitats.size
    choices.push(Choice {
      ..choice,
      habitat: habitats.get_or_insert(choice.habitat, unused_number),
      rivals: choice.rivals.filter_map(rival => new_ids.get(rival)),
    })
  }

  puzzle = Puzzle { ..whole, choices, habitat_count: habitats.size, sets }
  Subpuzzle { puzzle, whole_ids: ids }
}

// The puzzle of placing the other sets where the `staying` ones leave room, using none of the
// choices in `without`.
pub fn Subpuzzle.beside(whole: Puzzle, staying: [ChoiceId], without: [ChoiceId] = []) -> Subpuzzle {
  var is_open = List.filled(whole.choices.size, true)
  for id in without { is_open[id] = false }
  for id in staying {
    is_open[id] = false
    for rival in whole.choices[id].rivals { is_open[rival] = false }
  }

  open = whole.ids().filter(id => is_open[id])
  Subpuzzle.new(whole, open, sets: whole.sets - staying.size / whole.set_size())
}

pub fn Subpuzzle.to_whole(self, ids: [ChoiceId]) -> List<ChoiceId> { ids.map(id => @whole_ids[id]) }

pub fn Subpuzzle.from_whole(self, ids: [ChoiceId]) -> List<ChoiceId> {
  ids.map(id => @whole_ids.find(id) else panic("the subpuzzle has each of these choices"))
}
