// Searches one region of the forest at a time. A search of the whole forest tries each arrangement
// of one stand with each arrangement of the others, though they seldom matter to each other.

import ../puzzle { ChoiceId, Puzzle }
import ./backtracking { Search, Sets }
import ./subpuzzle { Subpuzzle }
import ./work { Attempt, WorkLimit, rest_of }

// Some choices, in order. A habitat is never split between regions, so neither is a set.
type Region = List<ChoiceId>

// Tries each habitat as a region. Habitats may crowd each other, so if that settles nothing, it
// joins those that do.
internal fn fit_by_region<S: Sets>(
  puzzle: Puzzle,
  limit: WorkLimit,
  without: [ChoiceId],
) -> Attempt {
  closed = Set.of(without)
  var habitats = List.filled(puzzle.habitat_count, List<ChoiceId>())
  for id, choice in puzzle.choices {
    if not closed.has(id) { habitats[choice.habitat].push(id) }
  }

  habitats.retain(ids => not ids.is_empty())
  if habitats.size == 1 { return Attempt { outcome: :gave_up } }
  fit_in_turn<S>(puzzle, habitats, limit).or_else(() => {
    joined = join_rivals(puzzle, habitats)
    if not (1 < joined.size < habitats.size) { return Attempt { outcome: :gave_up } }
    fit_in_turn<S>(puzzle, joined, limit)
  })
}

// Joins regions until no choice has a rival in another.
fn join_rivals(puzzle: Puzzle, regions: [Region]) -> List<Region> {
  var apart = List<Region>()
  for region in regions {
    var rivals = Set<ChoiceId>()
    for id in region { rivals.extend(puzzle.choices[id].rivals) }

    near = apart.filter(other => other.any(id => rivals.has(id)))
    apart.retain(other => not other.any(id => rivals.has(id)))
    apart.push((near.flat_map(other => other) + region).sorted())
  }

  apart
}

fn fit_in_turn<S: Sets>(puzzle: Puzzle, regions: [Region], limit: WorkLimit) -> Attempt {
  // The small ones go first, and leave the rest of their share of the work to the large.
  queue = regions.sorted_by(region => region.size)
  count_room<S>(puzzle, queue, limit).or_else(() => place_in_turn<S>(puzzle, queue, limit))
}

// No region has more room beside the others than it has alone, so this may rule out any answer.
fn count_room<S: Sets>(puzzle: Puzzle, queue: [Region], limit: WorkLimit) -> Attempt {
  var room = 0, work = 0
  for at, region in queue {
    filling = fill<S>(puzzle, region, puzzle.sets - room, rest_of(limit, work), queue.size - at)
    room += filling.most_sets
    work += filling.work
  }

  Attempt { outcome: if room < puzzle.sets { :impossible } else { :gave_up }, work }
}

// Each region takes as many sets as it can beside those that are already placed.
fn place_in_turn<S: Sets>(puzzle: Puzzle, queue: [Region], limit: WorkLimit) -> Attempt {
  var answer = List<ChoiceId>(), closed = Set<ChoiceId>(), work = 0
  for at, region in queue {
    missing = puzzle.sets - answer.size / puzzle.set_size()
    open = region.filter(id => not closed.has(id))
    filling = fill<S>(puzzle, open, missing, rest_of(limit, work), queue.size - at)
    answer.extend(filling.answer)
    for id in filling.answer { closed.extend(puzzle.choices[id].rivals) }
    work += filling.work
  }

  is_whole = answer.size / puzzle.set_size() == puzzle.sets
  Attempt { outcome: if is_whole { :found(answer) } else { :gave_up }, work }
}

// `most_sets` may be more than `answer` has, if a search gave up.
type Filling { answer: List<ChoiceId> = [], most_sets: Int, work: Int = 0 }

// Finds as many sets as it can in a region, up to `wanted`. Each search may waste one of `shares`
// equal parts of what's left of the limit.
fn fill<S: Sets>(
  puzzle: Puzzle,
  region: Region,
  wanted: Int,
  limit: WorkLimit,
  shares: Int,
) -> Filling {
  var part = Subpuzzle(puzzle, region, wanted)
  var best = Filling { most_sets: min(wanted, region.size / puzzle.set_size()) }
  var fewest = 1, most = best.most_sets
  while fewest <= most {
    sets = (fewest + most) / 2
    part.puzzle.sets = sets
    var search = Search<S>(part.puzzle)
    attempt = search.run(rest_of(limit, best.work) / shares)
    best.work += attempt.work
    match attempt.outcome {
      :found(answer) => {
        best.answer = part.to_whole(answer)
        fewest = sets + 1
      }
      :impossible => {
        best.most_sets = sets - 1
        most = sets - 1
      }
      :gave_up => most = sets - 1
    }
  }

  best
}
