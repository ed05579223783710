// Searches one region of the forest at a time. A search of the whole forest tries each arrangement
// of one stand with each arrangement of the others, though they seldom matter to each other.

part of search

// Some choices, in order. A habitat is never split between regions, so neither is a set.
type Region = List<ChoiceId>

// Tries each habitat as a region. Habitats may crowd each other, so if that settles nothing, it
// joins those that do.
fn fit_by_region(
  puzzle: Puzzle,
  limit: WorkLimit,
  without: [ChoiceId],
  edit wasted: Int,
) -> Outcome {
  closed = Set.of(without)
  var habitats = List.filled(puzzle.habitat_count, List<ChoiceId>())
  for id, choice in puzzle.choices {
    if not closed.has(id) { habitats[choice.habitat].push(id) }
  }

  habitats.retain(ids => not ids.is_empty())
  if habitats.size == 1 { return :gave_up }
  outcome = fit_in_turn(puzzle, habitats, limit, edit wasted)
  if outcome is not :gave_up { return outcome }

  joined = join_rivals(puzzle, habitats)
  if 1 < joined.size < habitats.size {
    fit_in_turn(puzzle, joined, limit, edit wasted)
  } else {
    :gave_up
  }
}

// Joins regions until no choice has a rival in another.
fn join_rivals(puzzle: Puzzle, regions: [Region]) -> List<Region> {
  var apart = List<Region>()
  for region in regions {
    var rivals = Set<ChoiceId>()
    for id in region { rivals.extend(puzzle.choices[id].rivals) }

    near = apart.filter(other => other.any(id => rivals.has(id)))
    apart.retain(other => not other.any(id => rivals.has(id)))
    apart.push((near.flat_map(other => other) + region).sorted())
  }

  apart
}

fn fit_in_turn(puzzle: Puzzle, regions: [Region], limit: WorkLimit, edit wasted: Int) -> Outcome {
  // The small ones go first, and leave the rest of their share of the work to the large.
  queue = regions.sorted_by(region => region.size)

  // No region has more room beside the others than it has alone.
  var work_left = Int(limit), room = 0
  for at, region in queue {
    room += fill(puzzle, region, puzzle.sets - room, queue.size - at, edit work_left).most_sets
  }

  wasted += limit - work_left
  if room < puzzle.sets { return :impossible }

  // Each takes as many sets as it can beside those that are already placed.
  var answer = List<ChoiceId>(), closed = Set<ChoiceId>()
  work_left = limit
  for at, region in queue {
    missing = puzzle.sets - answer.size / puzzle.set_size()
    open = region.filter(id => not closed.has(id))
    for id in fill(puzzle, open, missing, queue.size - at, edit work_left).answer {
      answer.push(id)
      closed.extend(puzzle.choices[id].rivals)
    }
  }

  wasted += limit - work_left
  if answer.size / puzzle.set_size() == puzzle.sets { :found(answer) } else { :gave_up }
}

// `most_sets` may be more than `answer` has, if a search gave up.
type Filling { answer: List<ChoiceId>, most_sets: Int }

// Finds as many sets as it can in a region, up to `wanted`. Each search may waste one of `shares`
// equal parts of the work that's left.
fn fill(puzzle: Puzzle, region: Region, wanted: Int, shares: Int, edit work_left: Int) -> Filling {
  var part = Subpuzzle(puzzle, region, wanted)
  var best = Filling { answer: [], most_sets: min(wanted, region.size / puzzle.set_size()) }
  var fewest = 1, most = best.most_sets
  while fewest <= most {
    sets = (fewest + most) / 2
    part.puzzle.sets = sets
    var search = Search.new(part.puzzle)
    match search.run(max(work_left / shares, 0)) {
      :found(answer) => {
        best.answer = part.to_whole(answer)
        fewest = sets + 1
      }
      :impossible => {
        best.most_sets = sets - 1
        most = sets - 1
      }
      :gave_up => most = sets - 1
    }

    work_left -= search.wasted_work
  }

  best
}
