// One proposal's candidate bookings, laid out for the search.

import ./conditions { Conditions }
import ./forest { Habitat, PlotId }
import ./geometry { Rectangle }
import ./proposals { Proposal }
import ./schedule { Schedule }
import ./studies { Booking }

// A position in the list of candidates.
pub type ChoiceId = Size

pub data Choice {
  plot: PlotId,
  bounds: Rectangle,
  is_disturbed: Bool,
  habitat: Size,  // Habitats are numbered from 0.
  role: Size,  // Its treatment's position in the proposal. Comparison plots come after those.
  rivals: List<ChoiceId>,  // The choices that can't be made along with this one.
}

// The order in which a search fills close sets. Each settles some puzzles that the others can't.
pub type FillOrder =
  // Each set is finished before the next, with the comparison plots that rule out the least, so
  // that many sets don't crowd out each other's.
  | set_by_set
  // Every set gets the treatment that's hardest to place first, which soonest shows a lack of room.
  | scarcest_first
  // Comparison plots, which seldom decide whether there's an answer, wait for all the treated ones.
  | controls_last

pub data Puzzle {
  choices: List<Choice>,  // In order of plot.
  habitat_count: Size,
  sets: Int,
  treated_per_set: Size,
  controls_per_set: Int,
  conditions: Conditions,
  fill_order: FillOrder = :controls_last,
}

pub fn Puzzle.new(schedule: Schedule, proposal: Proposal, candidates: [Booking]) -> Puzzle {
  require candidates.map(booking => booking.plot).is_sorted()

  forest = schedule.forest
  var on_plot = List.filled(forest.plots.size, List<ChoiceId>())
  for id, booking in candidates { on_plot[booking.plot].push(id) }

  linked = List.filled_by(forest.plots.size, plot => linked_by(schedule, proposal, plot))
  var habitats = Map<Habitat, Size>(), choices = List<Choice>()
  for id, booking in candidates {
    var rivals = List<ChoiceId>()
    for near in linked[booking.plot] {
      for other in on_plot[near] {
        if other != id and proposal.interfere(forest, booking, candidates[other]) {
          rivals.push(other)
        }
      }
    }

    plot = forest.plots[booking.plot]
    unused_number = habitats.size
    choices.push(Choice {
      plot: booking.plot,
      bounds: plot.bounds,
      is_disturbed: schedule.is_disturbed(booking.plot, proposal.years.first),
      habitat: habitats.get_or_insert(plot.habitat, unused_number),
      role: role_of(booking, proposal),
      rivals,
    })
  }

  var puzzle = Puzzle {
    choices,
    habitat_count: habitats.size,
    sets: proposal.sets,
    treated_per_set: proposal.treatments.size,
    controls_per_set: proposal.controls_per_set,
    conditions: proposal.conditions,
  }

  if puzzle.has_close_sets() { puzzle.split_habitats() }
  puzzle
}

// Counts the parts of a habitat that are too far apart to share a set as different habitats, so
// that the search can take stock of each by itself.
pub fn Puzzle.split_habitats(edit self) {
  var one_per_plot = @ids()
  one_per_plot.dedup_by(id => @choices[id].plot)

  var part_of = Map<PlotId, Size>(), count = 0
  for _, in_habitat in one_per_plot.group_by(id => @choices[id].habitat) {
    var unreached = in_habitat.reversed()
    while unreached.pop() is some(first) {
      var pending: List<ChoiceId> = [first]
      while pending.pop() is some(id) {
        part_of[@choices[id].plot] = count
        pending.extend(unreached.filter(other => @are_mates(id, other)))
        unreached.retain(other => not @are_mates(id, other))
      }

      count += 1
    }
  }

  for edit choice in @choices { choice.habitat = part_of[choice.plot] }
  @habitat_count = count
}

// The plots that any of the proposal's treatments links to this one, each once.
fn linked_by(schedule: Schedule, proposal: Proposal, plot: PlotId) -> List<PlotId> {
  var plots = List<PlotId>()
  for treatment in proposal.treatments { plots.extend(schedule.linked[treatment][plot]) }
  plots.sort()
  plots.dedup()
  plots
}

fn role_of(booking: Booking, proposal: Proposal) -> Size {
  treatment = booking.treatment else return proposal.treatments.size
  proposal.treatments.find(treatment) else panic("a candidate has one of its proposal's treatments")
}

pub fn Puzzle.control_role(self) -> Size { @treated_per_set }
pub fn Puzzle.set_size(self) -> Int { @treated_per_set + @controls_per_set }

pub fn Puzzle.ids(self) -> List<ChoiceId> { List.filled_by(@choices.size, id => id) }

// How many plots each set has in this role.
pub fn Puzzle.places(self, role: Size) -> Int {
  if role == @control_role() { @controls_per_set } else { 1 }
}

// Whether it matters which of a habitat's sets a plot is in.
pub fn Puzzle.has_close_sets(self) -> Bool { @conditions.set_within_m is not none }

// The role that a close set begins with. The scarcest has the fewest choices, and then the most
// rivals.
pub fn Puzzle.first_role(self) -> Size {
  if @fill_order is not :scarcest_first { return 0 }
  var ease: List<(Int, Int)> = List.filled(@treated_per_set, (0, 0))
  for choice in @choices {
    if choice.role == @control_role() { continue }
    ease[choice.role].0 += 1
    ease[choice.role].1 -= choice.rivals.size
  }

  ease.find_min_by(key => key) else panic("a proposal has a treatment")
}

// Whether two choices match and are close enough to share a set. They may still be rivals.
pub fn Puzzle.are_mates(self, a: ChoiceId, b: ChoiceId) -> Bool {
  @choices[a].habitat == @choices[b].habitat
    and @conditions.allow_together(@choices[a].bounds, @choices[b].bounds)
}
