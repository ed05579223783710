// The manager's map and treatments, and which plots each treatment reaches from where.

import bitset { BitSet }
import ./geometry { Meters, Point, Rectangle, any_near_points_count, are_near }

// Positions in a Forest's lists.
pub type PlotId = Size
pub type TreatmentId = Size

pub type YearCount = Int where 0 <= it <= 9999

// Plots match when they have the same habitat.
pub data Habitat { soil: Text, trees: Text, drainage: Text }

pub data Plot {
  name: Text,
  bounds: Rectangle,
  habitat: Habitat,
  drains_to: List<PlotId>,
  is_disturbed: Bool,
}

pub data Treatment { name: Text, buffer_m: Meters, downhill_m: Meters, recovery_years: YearCount }

pub type Forest {
  pub readonly plots: List<Plot>,
  pub readonly treatments: List<Treatment>,
  // For each plot, itself and every plot that its water gets to.
  pub readonly downhill: List<BitSet>,
}
  claim @downhill.size == @plots.size
  claim every source in 0..@plots.size { holds_runoff(@downhill[source], @plots, source) }

// Water that starts at `source` never drains out of the set.
pub spec fn holds_runoff(set: BitSet, plots: [Plot], source: Int) -> Bool {
  set.has(source) and every id in 0..plots.size {
    if set.has(id) {
      every next in plots[id].drains_to { set.has(next) }
    }
  }
}

pub spec fn has_outlets(set: BitSet, plot: Plot) -> Bool {
  every next in plot.drains_to { set.has(next) }
}

fn runoff(plots: [Plot], source: PlotId) -> BitSet {
  claim holds_runoff(result, plots, source)

  var wet = BitSet.of([source])
  var pending: List<PlotId> = [source]
  while pending.pop() is some(id) {
    invariant every other in 0..plots.size {
      if wet.has(other) and not pending.has(other) { has_outlets(wet, plots[other]) }
    }

    for at, next in plots[id].drains_to {
      invariant wet.has(source)
      invariant every done in 0..at { wet.has(plots[id].drains_to[done]) }
      invariant every other in 0..plots.size {
        if other != id and wet.has(other) and not pending.has(other) {
          has_outlets(wet, plots[other])
        }
      }

      if wet.add(next) { pending.push(next) }
    }
  }

  wet
}

pub fn Forest.new(take plots: List<Plot>, take treatments: List<Treatment>) -> Forest {
  require plots.all(plot => plot.drains_to.all(next => next < plots.size))
  claim result.plots == plots and result.treatments == treatments

  downhill = List.filled_by(plots.size, source => runoff(plots, source))
  Forest { plots, treatments, downhill }
}

// Whether treating `source` affects `target`. A distance of 0 turns that kind of reach off, even
// for a plot that shares an edge. Downhill reach is measured in a straight line, which is never
// longer than the water's real path.
pub fn Forest.reaches(self, treatment: TreatmentId, source: PlotId, target: PlotId) -> Bool {
  require treatment < @treatments.size, source < @plots.size, target < @plots.size
  claim never panics

  buffer = @treatments[treatment].buffer_m
  downhill = @treatments[treatment].downhill_m
  from = @plots[source].bounds
  to = @plots[target].bounds
  source == target
    or (buffer > 0 and from.is_within(buffer, to))
    or (downhill > 0 and @downhill[source].has(target) and from.is_within(downhill, to))
}

// Whether a treatment on either plot would reach the other. A plot is linked to itself.
pub fn Forest.are_linked(self, treatment: TreatmentId, a: PlotId, b: PlotId) -> Bool {
  require treatment < @treatments.size, a < @plots.size, b < @plots.size
  claim never panics

  @reaches(treatment, a, b) or @reaches(treatment, b, a)
}

pub fn Forest.linked_plots(self, treatment: TreatmentId, plot: PlotId) -> List<PlotId> {
  require treatment < @treatments.size, plot < @plots.size
  claim every other in 0..@plots.size {
    if @are_linked(treatment, plot, other) { result.has(other) }
  }

  claim every other in result { other < @plots.size }
  claim result == @links_of(treatment, plot)

  // Most plots are too far away for either kind of reach, which is much quicker to test.
  farthest = max(@treatments[treatment].buffer_m, @treatments[treatment].downhill_m)
  bounds = @plots[plot].bounds
  var linked = List<PlotId>()
  for other in 0..@plots.size {
    if bounds.is_within(farthest, @plots[other].bounds) and @are_linked(treatment, plot, other) {
      linked.push(other)
    }
  }

  linked
}

pub spec fn Forest.links_of(self, treatment: Int, plot: Int) -> [Int] {
  range_list(0, @plots.size).filter(
    other => 0 <= treatment < @treatments.size
      and 0 <= plot < @plots.size
      and 0 <= other < @plots.size
      and @are_linked(treatment, plot, other)
  )
}

// The rules about harm all rest on `reaches`, so these two tie it to points on the ground.

pub proof fn a_buffer_reaches_every_point(
  forest: Forest,
  treatment: TreatmentId,
  source: PlotId,
  target: PlotId,
  from: Point,
  to: Point,
) {
  require treatment < forest.treatments.size, source < forest.plots.size, target < forest.plots.size

  spec distance = forest.treatments[treatment].buffer_m
  spec is_near =
    are_near(forest.plots[source].bounds, from, forest.plots[target].bounds, to, distance)
  claim if distance > 0 and is_near { forest.reaches(treatment, source, target) }

  if is_near {
    any_near_points_count(
      forest.plots[source].bounds,
      from,
      forest.plots[target].bounds,
      to,
      distance,
    )
  }
}

pub proof fn runoff_reaches_along_every_path(
  forest: Forest,
  treatment: TreatmentId,
  path: [PlotId],
  from: Point,
  to: Point,
) {
  require treatment < forest.treatments.size, is_drainage_path(forest, path)

  spec source = path[0]
  spec target = path[path.size - 1]
  spec distance = forest.treatments[treatment].downhill_m
  spec is_near =
    are_near(forest.plots[source].bounds, from, forest.plots[target].bounds, to, distance)
  claim if distance > 0 and is_near { forest.reaches(treatment, source, target) }

  paths_stay_downhill(forest, path, path.size - 1)
  if is_near {
    any_near_points_count(
      forest.plots[source].bounds,
      from,
      forest.plots[target].bounds,
      to,
      distance,
    )
  }
}

pub spec fn is_drainage_path(forest: Forest, path: [PlotId]) -> Bool {
  path.size > 0
    and (every plot in path { plot < forest.plots.size })
    and every at in 1..path.size { forest.plots[path[at - 1]].drains_to.has(path[at]) }
}

proof fn paths_stay_downhill(forest: Forest, path: [PlotId], at: Int) {
  require is_drainage_path(forest, path), 0 <= at < path.size
  claim forest.downhill[path[0]].has(path[at])

  if at > 0 { paths_stay_downhill(forest, path, at - 1) }
}
