import ./fixtures { burn, fertilize, row, thin, treatments }

fn reached(forest: Forest, treatment: TreatmentId, source: PlotId) -> List<Int> {
  List.filled_by(forest.plots.size, id => id).filter(id => forest.reaches(treatment, source, id))
}

test "a buffer reaches all around, and runoff only downhill" {
  forest = row("aaaaaaa")
  expect reached(forest, thin, 3) == [3]
  expect reached(forest, burn, 3) == [2, 3, 4]
  expect reached(forest, fertilize, 3) == [3, 4, 5]
}

test "runoff follows forks and loops, and passes through plots beyond its reach" {
  var plots = copy row("aaaaaaa").plots
  plots[3].drains_to = [6, 2]
  plots[2].drains_to = []
  plots[6].drains_to = [5]
  expect reached(Forest.new(plots, treatments()), fertilize, 3) == [2, 3, 5]
}

test "a distance of 0 doesn't reach a plot that shares an edge" {
  var plots = copy row("aa").plots
  plots[0].bounds.east = plots[1].bounds.west
  expect reached(Forest.new(plots, treatments()), thin, 0) == [0]
}
