// Compares `allocate` with a model that tries every way to use every plot of a small forest. The
// model shares the program's data types, and none of its rules.

import random { Rng }
import ./allocation { Decision, allocate }
import ./conditions { Conditions }
import ./forest { Forest, Habitat, Plot, Treatment }
import ./geometry { Rectangle }
import ./pipeline
import ./proposals { Positive, Proposal }
import ./puzzle { FillOrder, Puzzle }
import ./refusals { Blocker, Refusal }
import ./report { Report }
import ./request { ExperimentEntry, Invalid, PlotEntry, Request, TreatedPlot, TreatmentEntry }
import ./schedule { Schedule }
import ./search/improvement
import ./search/probe { Probe }
import ./search/strategies
import ./search/work { WorkLimit, default_work_limit }
import ./studies { Booking, Study, Year, Years }
import ./summary
import ./warnings { existing_clashes }

data World { plots: List<Plot>, treatments: List<Treatment> }

// The first is the usual one, and each of the others differs from it in just one way.
const habitats: List<Habitat> = [
  Habitat { soil: "loam", trees: "oak", drainage: "dry" },
  Habitat { soil: "clay", trees: "oak", drainage: "dry" },
  Habitat { soil: "loam", trees: "ash", drainage: "dry" },
  Habitat { soil: "loam", trees: "oak", drainage: "wet" },
]

// Plots are 10 m squares, 10 m apart, in rows of three. Water may drain anywhere, even in a loop.
fn random_world(edit rng: Rng) -> World {
  count = 5 + rng.below(4)
  unusual = [1 + rng.below(3), 1 + rng.below(3)]
  plots = List.filled_by(count, at => Plot {
    name: "p{at}",
    bounds: Rectangle {
      west: at % 3 * 20,
      south: at / 3 * 20,
      east: at % 3 * 20 + 10,
      north: at / 3 * 20 + 10,
    },
    habitat: habitats[if rng.below(4) == 0 { unusual[rng.below(2)] } else { 0 }],
    drains_to: List.filled_by(rng.below(3), _ => rng.below(count)),
    is_disturbed: rng.below(3) == 0,
  })

  treatments = List.filled_by(3, at => Treatment {
    name: "t{at}",
    buffer_m: [0, 0, 9, 10, 15][rng.below(5)],
    downhill_m: [0, 0, 10, 30, 99][rng.below(5)],
    recovery_years: rng.below(4),
  })

  World { plots, treatments }
}

fn random_years(edit rng: Rng) -> Years {
  first = 1 + rng.below(14)
  Years { first, last: first + rng.below(3) }
}

// An experiment has up to `most` plots, and each may have a different treatment.
fn random_experiment(edit rng: Rng, world: World, name: Str, most: Int = 3) -> Study {
  roles: List<Size?> = List.filled_by(1 + rng.below(most), _ => if rng.below(2) == 0 {
    none
  } else {
    some(rng.below(3))
  })

  years = random_years(edit rng)
  used = roles.filter_map(role => role)
  Study {
    name,
    bookings: roles.map(role => world.booking(rng.below(world.plots.size), role, years, used)),
  }
}

fn random_proposal(edit rng: Rng, name: Str) -> Proposal {
  treatment = rng.below(3)
  Proposal {
    name,
    priority: 1 + rng.below(3),
    years: random_years(edit rng),
    sets: [1, 1, 2, 2, 3][rng.below(5)],
    treatments: List.filled_by(
      [1, 1, 1, 1, 1, 1, 2, 2, 3][rng.below(9)],
      at => (treatment + at) % 3,
    ),
    controls_per_set: if rng.below(4) == 0 { 2 } else { 1 },
    soils: random_filter(edit rng, "loam", "clay"),
    trees: random_filter(edit rng, "oak", "ash"),
    drainages: random_filter(edit rng, "dry", "wet"),
  }
}

// Plots on the west and east sides grow outward, which changes their areas and no distance.
fn World.vary_areas(edit self, edit rng: Rng) {
  for at in 0..@plots.size {
    if at % 3 == 0 { @plots[at].bounds.west -= rng.below(6) }
    if at % 3 == 2 { @plots[at].bounds.east += rng.below(6) }
  }
}

// These lie on each side of the distances between plots.
fn random_width(edit rng: Rng) -> Int { [0, 10, 14, 15, 29, 30, 31, 32, 43, 50][rng.below(10)] }

fn random_conditions(edit rng: Rng) -> Conditions {
  Conditions {
    independent: rng.below(2) == 0,
    undisturbed: rng.below(3) == 0,
    set_within_m: if rng.below(2) == 0 { random_width(edit rng) } else { none },
    min_area_m2: if rng.below(3) == 0 { [0, 100, 101, 110, 120][rng.below(5)] } else { none },
  }
}

// This may be before a study begins, while it runs or recovers, or long after.
fn random_protection(edit rng: Rng) -> Year? {
  if rng.below(3) == 0 { none } else { 1 + rng.below(20) }
}

fn random_filter(edit rng: Rng, usual: Str, unusual: Str) -> List<Text> {
  match rng.below(24) {
    0 => [unusual]
    1 | 2 => [unusual, usual]
    3..=5 => [usual]
    else => []
  }
}

fn World.booking(self, plot: Size, treatment: Size?, years: Years, used: [Size]) -> Booking {
  var recovery = 0
  for id in used { recovery = max(recovery, @treatments[id].recovery_years) }
  Booking { plot, treatment, years, protected_until: years.last + recovery }
}

fn protected_through(take booking: Booking, asked: Year?) -> Booking {
  if asked is some(year) and booking.protected_until < year { booking.protected_until = year }
  booking
}

fn World.is_downhill(self, from: Size, to: Size) -> Bool {
  var wet = Set.of([from])
  for _ in @plots {
    for plot in wet.keys() { wet.extend(@plots[plot].drains_to) }
  }

  wet.has(to)
}

fn distance_between(a: Size, b: Size) -> F64 {
  across = max(0, (a % 3 - b % 3).abs() * 20 - 10)
  along = max(0, (a / 3 - b / 3).abs() * 20 - 10)
  F64(across * across + along * along).sqrt()
}

fn World.touches(self, booking: Booking, plot: Size) -> Bool {
  treatment = @treatments[booking.treatment else return false]
  distance = distance_between(booking.plot, plot)
  distance <= F64(treatment.buffer_m)
    or (distance <= F64(treatment.downhill_m) and @is_downhill(booking.plot, plot))
}

fn World.harms(self, a: Booking, b: Booking) -> Bool {
  is_treated_first = a.treatment is not none and a.plot == b.plot and b.years.first > a.years.first
  if b.needs_undisturbed and is_treated_first { return true }
  for year in b.years.first..=b.protected_until {
    if year < a.years.first { continue }
    if a.plot == b.plot and year <= a.protected_until { return true }
    treatment = @treatments[a.treatment else continue]
    if year <= a.years.last + treatment.recovery_years and @touches(a, b.plot) { return true }
  }

  false
}

fn World.is_blocked_by(self, booking: Booking, study: Study) -> Bool {
  study.bookings.any(other => @harms(booking, other) or @harms(other, booking))
}

fn World.clashing_pairs(self, studies: [Study]) -> List<(Text, Text)> {
  var pairs = List<(Text, Text)>()
  for at, later in studies {
    for earlier in studies[..at] {
      if later.bookings.any(booking => @is_blocked_by(booking, earlier)) {
        pairs.push((earlier.name, later.name))
      }
    }
  }

  pairs
}

fn excludes(accepted: [Text], word: Str) -> Bool {
  accepted.size > 0 and accepted.all(other => other != word)
}

fn World.uses_of(self, plot: Size, proposal: Proposal) -> List<Booking> {
  habitat = @plots[plot].habitat
  if excludes(proposal.soils, habitat.soil)
      or excludes(proposal.trees, habitat.trees)
      or excludes(proposal.drainages, habitat.drainage) {
    return []
  }

  needs_undisturbed = proposal.conditions.undisturbed
  if needs_undisturbed and @plots[plot].is_disturbed { return [] }

  bounds = @plots[plot].bounds
  area = (bounds.north - bounds.south) * (bounds.east - bounds.west)
  if proposal.conditions.min_area_m2 is some(least) and area < least { return [] }

  var roles: List<Size?> = [none]
  for id in proposal.treatments { roles.push(id) }
  roles.map(role => Booking {
    ..protected_through(
      @booking(plot, role, proposal.years, proposal.treatments),
      proposal.protected_until,
    ),
    needs_undisturbed,
  })
}

fn World.makes_sets(self, bookings: [Booking], proposal: Proposal) -> Bool {
  var sets = 0
  for habitat in habitats {
    here = bookings.filter(booking => @plots[booking.plot].habitat == habitat)
    count = here.count(booking => booking.treatment == proposal.treatments[0])
    if proposal.treatments.any(id => here.count(booking => booking.treatment == id) != count) {
      return false
    }

    if here.count(booking => booking.treatment is none) != count * proposal.controls_per_set {
      return false
    }

    sets += count
  }

  sets == proposal.sets
}

fn are_close(set: [Booking], proposal: Proposal) -> Bool {
  most = proposal.conditions.set_within_m else return true
  set.all(a => set.all(b => distance_between(a.plot, b.plot) <= F64(most)))
}

// Whether the bookings can be split into sets that are each close enough. It tries every set that
// the first could be in.
fn World.can_group(self, bookings: [Booking], proposal: Proposal) -> Bool {
  if are_close(bookings, proposal) { return true }
  var sets: List<List<Booking>> = [[bookings[0]]]
  for booking in bookings[1..] {
    sets.append(sets.map(set => copy set + [booking]).filter(set => are_close(set, proposal)))
  }

  sets.any(
    set => @makes_sets(set, Proposal { ..proposal, sets: 1 })
      and @can_group(bookings.filter(booking => not set.has(booking)), proposal)
  )
}

// Every grant that could be made, with its bookings in order of plot.
fn World.possible_grants(self, proposal: Proposal, studies: [Study]) -> List<List<Booking>> {
  size = proposal.sets * (proposal.treatments.size + proposal.controls_per_set)
  var partial: List<List<Booking>> = [[]]
  for plot in 0..@plots.size {
    var longer = List<List<Booking>>()
    for booking in @uses_of(plot, proposal) {
      if studies.any(study => @is_blocked_by(booking, study)) { continue }
      for chosen in partial {
        fits = chosen.size < size
          and chosen.all(
            other => (other.treatment == booking.treatment and not proposal.conditions.independent)
              or not (@touches(other, plot) or @touches(booking, other.plot))
          )
        if fits { longer.push(copy chosen + [booking]) }
      }
    }

    partial.append(longer)
  }

  partial.filter(bookings => @makes_sets(bookings, proposal) and @can_group(bookings, proposal))
}

fn World.cost(self, bookings: [Booking], studies: [Study]) -> (Int, Int) {
  held = studies.flat_map(study => study.bookings)
  fresh = bookings.filter(
    booking => not @plots[booking.plot].is_disturbed
      and not held.any(
        other => other.plot == booking.plot
          and other.treatment is not none
          and other.years.first < booking.years.first
      )
  )
  (fresh.count(booking => booking.treatment is not none), fresh.size)
}

// What a refusal says has to be true whatever the limit was. It may say less only if `is_hurried`.
fn World.check_refusal(
  self,
  refusal: Refusal,
  proposal: Proposal,
  studies: [Study],
  is_hurried: Bool,
) {
  in_empty_forest = @possible_grants(proposal, [])
  fits = not @possible_grants(proposal, studies).is_empty()
  match refusal.reason {
    :no_suitable_ground => { expect in_empty_forest.is_empty() }
    :blocked => { expect not fits and not in_empty_forest.is_empty() }
    :unexplained => { expect not fits and is_hurried }
    :undecided => { expect is_hurried }
  }

  if refusal.reason is :unexplained { expect refusal.blocked_by.is_empty() }

  // A study is in the way exactly where it spoils a grant that could be made in an empty forest.
  usable = Set.of(in_empty_forest.flat_map(grant => grant)).keys()
  var blockers = List<Blocker>()
  for study in studies {
    spoiled = usable.filter(booking => @is_blocked_by(booking, study))
    plots = Set.of(spoiled.map(booking => booking.plot)).keys().sorted()
    if not plots.is_empty() { blockers.push(Blocker { study: study.name, plots }) }
  }

  expect refusal.lists_every_blocker or is_hurried
  if refusal.lists_every_blocker { expect refusal.blocked_by == blockers }
  for listed in refusal.blocked_by {
    expect not listed.plots.is_empty()
    expect blockers.any(
      blocker => blocker.study == listed.study and listed.plots.all(plot => blocker.plots.has(plot))
    )
  }

  if refusal.reason is not :blocked {
    expect refusal.would_fit_without.is_empty() and refusal.each_must_give_way
    return
  }

  // Those that it would fit without are blockers, and they are enough.
  for name in refusal.would_fit_without {
    expect refusal.blocked_by.any(blocker => blocker.study == name)
  }

  others = studies.filter(study => not refusal.would_fit_without.has(study.name))
  expect not @possible_grants(proposal, others).is_empty()

  // None of them could stay, even if every study that came after it gave way.
  expect refusal.each_must_give_way or is_hurried
  for at, study in studies {
    if refusal.each_must_give_way and not others.has(study) {
      staying = studies[..at].filter(earlier => others.has(earlier))
      expect @possible_grants(proposal, staying + [study]).is_empty()
    }
  }
}

// The proposal without each condition in turn, whether or not it has that one.
fn eased_proposals(proposal: Proposal) -> List<(Text, Proposal)> {
  asked = proposal.conditions
  eased: List<(Text, Conditions)> = [
    ("independent", Conditions { ..asked, independent: false }),
    ("undisturbed", Conditions { ..asked, undisturbed: false }),
    ("set_within_m", Conditions { ..asked, set_within_m: none }),
    ("min_area_m2", Conditions { ..asked, min_area_m2: none }),
  ]

  eased.map(((name, conditions)) => (name, Proposal { ..proposal, conditions }))
}

fn World.check_dropping(
  self,
  refusal: Refusal,
  proposal: Proposal,
  studies: [Study],
  is_hurried: Bool,
) {
  named: List<Text> = refusal.would_fit_dropping.map(condition => condition.name)
  if refusal.reason is :undecided or proposal.conditions == (Conditions {}) {
    expect named.is_empty() and refusal.lists_every_condition
    return
  }

  var enough = List<Text>()
  for (name, eased) in eased_proposals(proposal) {
    if not @possible_grants(eased, studies).is_empty() { enough.push(name) }
  }

  expect refusal.lists_every_condition or is_hurried
  expect named == enough.filter(name => refusal.lists_every_condition or named.has(name))
}

fn World.check(self, decision: Decision, edit studies: List<Study>, is_hurried: Bool) {
  match decision.verdict {
    :refused(refusal) => {
      @check_refusal(refusal, decision.proposal, studies, is_hurried)
      @check_dropping(refusal, decision.proposal, studies, is_hurried)
    }
    :granted(grant) => {
      possible = @possible_grants(decision.proposal, studies)
      expect possible.has(grant.study.bookings.sorted_by(booking => booking.plot))

      for set in grant.study.bookings.chunks(grant.study.bookings.size / decision.proposal.sets) {
        expect @makes_sets(set, Proposal { ..decision.proposal, sets: 1 })
        expect are_close(set, decision.proposal)
      }

      cost = @cost(grant.study.bookings, studies)
      expect (grant.undisturbed.treated, grant.undisturbed.in_all) == cost
      expect grant.is_best and possible.all(other => @cost(other, studies) >= cost)
      studies.push(grant.study)
    }
  }
}

fn checked_round(
  seed: u64,
  limit: WorkLimit = default_work_limit,
  has_conditions: Bool = false,
  has_protection: Bool = false,
) -> List<Decision> {
  var rng = random.new(seed)
  var world = random_world(edit rng)
  var studies = List.filled_by(rng.below(4), at => random_experiment(edit rng, world, "old {at}"))
  var proposals = List.filled_by(4, at => random_proposal(edit rng, "new {at}"))
  if has_conditions {
    world.vary_areas(edit rng)
    for edit proposal in proposals { proposal.conditions = random_conditions(edit rng) }
  }

  if has_protection {
    for edit proposal in proposals { proposal.protected_until = random_protection(edit rng) }
    for edit study in studies {
      asked = random_protection(edit rng)
      study.bookings = study.bookings.map(booking => protected_through(booking, asked))
    }
  }

  forest = Forest.new(world.plots, world.treatments)
  expect existing_clashes(forest, studies) == world.clashing_pairs(studies)

  decisions = allocate(forest, studies, proposals, limit)
  expect decisions.map(decision => decision.proposal)
    == [1, 2, 3].flat_map(priority => proposals.filter(proposal => proposal.priority == priority))

  for decision in decisions {
    world.check(decision, edit studies, limit < default_work_limit)
  }

  decisions
}

test "every decision agrees with the model" (seed: u64) { _ = checked_round(seed) }

// A search of these forests wastes up to a few thousand, so these limits stop it at any point.
type LowLimit = Int where 0 <= it <= 300

test "a search that's cut short leads to no false statement" (seed: u64, limit: LowLimit) {
  _ = checked_round(seed, limit)
}

test "every decision on proposals with conditions agrees with the model" (seed: u64) {
  _ = checked_round(seed, has_conditions: true)
}

test "a search that's cut short bends no condition, and says nothing false of one" (
  seed: u64,
  limit: LowLimit,
) {
  _ = checked_round(seed, limit, has_conditions: true)
}

test "every decision among studies that give a protected_until agrees with the model" (
  seed: u64,
  limit: LowLimit,
  has_conditions: Bool,
) {
  _ = checked_round(seed, default_work_limit, has_conditions, has_protection: true)
  _ = checked_round(seed, limit, has_conditions, has_protection: true)
}

// The usual forests seldom leave a hard choice of which studies should give way. Here the proposal
// needs all the room that there is, and each study only watches one plot.
test "a hurried choice of who should give way is right, or says that it may not be" (seed: u64) {
  var rng = random.new(seed)
  world = random_world(edit rng)
  forest = Forest.new(world.plots, world.treatments)
  for _ in 0..10 {
    var proposal = Proposal {
      ..random_proposal(edit rng, "new"),
      soils: [],
      trees: [],
      drainages: [],
    }

    proposal.sets = Positive.of(world.most_sets(proposal)) else continue
    var studies = List.filled_by(2 + rng.below(4), at => Study {
      name: "old {at}",
      bookings: [world.booking(rng.below(world.plots.size), none, proposal.years, [])],
    })

    decision = allocate(forest, studies, [proposal], 0)[0]
    world.check(decision, edit studies, is_hurried: true)
  }
}

// These forests are too small for a grant's own search to be cut short.
test "a hurried search for disturbed ground finds the most, or says that it may not have" {
  set_time_limit(120s)
  var rng = random.new(0), cut_short = 0
  for _ in 0..600 {
    world = random_world(edit rng)
    var proposal = random_proposal(edit rng, "new")
    if rng.below(2) == 0 { proposal.conditions = random_conditions(edit rng) }
    schedule = Schedule.new(Forest.new(world.plots, world.treatments))
    candidates = proposal.candidates(schedule.forest)
    puzzle = Puzzle.new(schedule, proposal, candidates)
    :found(answer) = strategies.fit(puzzle, default_work_limit) else continue
    possible = world.possible_grants(proposal, [])
    for limit in [0, rng.below(30), rng.below(300)] {
      improved = improvement.improve(puzzle, answer, limit)
      bookings = improved.answer.map(id => candidates[id]).sorted_by(booking => booking.plot)
      cost = world.cost(bookings, [])
      expect possible.has(bookings) and (improved.cost.treated, improved.cost.in_all) == cost
      if improved.is_best {
        expect possible.all(other => world.cost(other, []) >= cost)
      } else {
        cut_short += 1
      }
    }
  }

  expect cut_short >= 10
}

test "lower priorities change no decision, wherever they're listed" (seed: u64, limit: LowLimit) {
  var rng = random.new(seed)
  world = random_world(edit rng)
  forest = Forest.new(world.plots, world.treatments)
  proposals = List.filled_by(6, at => random_proposal(edit rng, "new {at}"))
  higher = proposals.filter(proposal => proposal.priority < 3)
  expect allocate(forest, [], proposals, limit)[..higher.size]
    == allocate(forest, [], higher, limit)
}

fn World.as_request(self, experiments: [Study]) -> Request {
  Request {
    plots: @plots.map(plot => PlotEntry {
      name: plot.name,
      bounds: plot.bounds,
      soil: plot.habitat.soil,
      trees: plot.habitat.trees,
      drainage: plot.habitat.drainage,
      drains_to: plot.drains_to.map(next => @plots[next].name),
    }),
    treatments: @treatments.map(treatment => TreatmentEntry {
      name: treatment.name,
      buffer_m: treatment.buffer_m,
      downhill_m: treatment.downhill_m,
      recovery_years: treatment.recovery_years,
    }),
    experiments: experiments.map(study => @as_entry(study)),
  }
}

fn World.as_entry(self, study: Study) -> ExperimentEntry {
  var entry = ExperimentEntry { name: study.name, years: study.bookings[0].years }
  for booking in study.bookings {
    plot = @plots[booking.plot].name
    match booking.treatment {
      some(id) => entry.treated.push(TreatedPlot { plot, treatment: @treatments[id].name })
      none => entry.controls.push(plot)
    }
  }

  entry
}

test "the manager is told of just the comparison plots that their own experiment harms" (
  seed: u64,
) {
  var rng = random.new(seed)
  world = random_world(edit rng)
  studies = List.filled_by(4, at => random_experiment(edit rng, world, "old {at}", most: 8))
  var expected = List<Text>()
  for study in studies {
    controls = study.bookings.filter(booking => booking.treatment is none)
    treated = study.bookings.filter(booking => booking.treatment is not none)
    var spoiled = List<Text>()
    for id, plot in world.plots {
      if controls.any(
        control => control.plot == id and treated.any(other => world.harms(other, control))
      ) {
        spoiled.push(plot.name)
      }
    }

    if spoiled.is_empty() { continue }
    expected.push(
      "WARNING the existing experiment {study.name} reaches its own comparison plots: {spoiled.join(", ")}"
    )
  }

  text = summary.of(pipeline.decide(world.as_request(studies), default_work_limit))
  expect text.lines().filter(line => line.contains("its own")).join("\n") == expected.join("\n")
}

test "the years that experiments give count in their clashes, and in no other warning" (seed: u64) {
  var rng = random.new(seed)
  world = random_world(edit rng)
  var studies = List.filled_by(4, at => random_experiment(edit rng, world, "old {at}"))
  var request = world.as_request(studies)
  before = pipeline.decide(request, default_work_limit)
  for at in 0..studies.size {
    asked = random_protection(edit rng)
    request.experiments[at].protected_until = asked
    last = request.experiments[at].years.last
    if asked is some(year) and year < last {
      expect pipeline.decide(request, default_work_limit) fails Invalid.early_protected_until(
        _, _, _,
      )
      request.experiments[at].protected_until = none
      continue
    }

    studies[at].bookings = studies[at].bookings.map(booking => protected_through(booking, asked))
  }

  expect pipeline.decide(request, default_work_limit)
    == Report { ..before, existing_clashes: world.clashing_pairs(studies) }
}

// The usual forests seldom hold several close sets. Here the plots all match, the treatments reach
// little, and the proposal asks for about as many sets as there are plots for.
fn contest_for_close_sets(edit rng: Rng) -> (World, Proposal) {
  var world = random_world(edit rng)
  for edit plot in world.plots { plot.habitat = habitats[0] }
  for edit treatment in world.treatments[1..] { treatment.buffer_m = 0 }
  var proposal = Proposal {
    ..random_proposal(edit rng, "new"),
    soils: [],
    trees: [],
    drainages: [],
    conditions: Conditions { independent: rng.below(4) == 0, set_within_m: random_width(edit rng) },
  }

  proposal.sets = world.plots.size / (proposal.treatments.size + proposal.controls_per_set)
  if proposal.sets > 2 { proposal.sets -= rng.below(2) }
  (world, proposal)
}

test "close sets that compete for plots are found in any grouping that will do" (seed: u64) {
  set_time_limit(120s)
  var rng = random.new(seed)
  for _ in 0..4 {
    (world, proposal) = contest_for_close_sets(edit rng)
    studies = List.filled_by(rng.below(3), at => random_experiment(edit rng, world, "old {at}"))
    forest = Forest.new(world.plots, world.treatments)
    for limit in [rng.below(300), default_work_limit] {
      var holding = copy studies
      world.check(
        allocate(forest, studies, [proposal], limit)[0],
        edit holding,
        limit < default_work_limit,
      )
    }

    world.check_searches_around(proposal, FillOrder.all)
  }
}

// A refusal seldom gets as far as this search, since a quicker way is tried first.
test "a search around a choice finds a grant with it whenever there is one" (seed: u64) {
  var rng = random.new(seed)
  world = random_world(edit rng)
  world.check_searches_around(random_proposal(edit rng, "new"), [:controls_last])
}

fn World.check_searches_around(self, proposal: Proposal, orders: [FillOrder]) {
  possible = @possible_grants(proposal, [])
  schedule = Schedule.new(Forest.new(@plots, @treatments))
  candidates = proposal.candidates(schedule.forest)
  for fill_order in orders {
    puzzle = Puzzle { ..Puzzle.new(schedule, proposal, candidates), fill_order }
    var probe = Probe.new(puzzle, default_work_limit)
    for wanted, booking in candidates {
      outcome = probe.fit_around(wanted)
      if outcome is :found(answer) {
        expect answer.has(wanted)
        for set in answer.chunks(answer.size / proposal.sets) {
          expect are_close(set.map(id => candidates[id]), proposal)
        }

        expect possible.has(answer.map(id => candidates[id]).sorted_by(used => used.plot))
      } else {
        expect outcome == :impossible and not possible.any(grant => grant.has(booking))
      }
    }
  }
}

fn World.most_sets(self, proposal: Proposal) -> Int {
  var sets = 0
  while not @possible_grants(Proposal { ..proposal, sets: sets + 1 }, []).is_empty() { sets += 1 }
  sets
}

// One forest in which each world is a stand with soils of its own, out of the others' reach.
fn side_by_side(stands: [World]) -> Forest {
  var plots = List<Plot>()
  for at, stand in stands {
    first = plots.size
    for plot in stand.plots {
      bounds = plot.bounds
      plots.push(Plot {
        ..plot,
        bounds: Rectangle { ..bounds, west: bounds.west + at * 500, east: bounds.east + at * 500 },
        habitat: Habitat { ..plot.habitat, soil: "{plot.habitat.soil} {at}" },
        drains_to: plot.drains_to.map(next => first + next),
      })
    }
  }

  Forest.new(plots, stands[0].treatments)
}

type StandCount = Int where 2 <= it <= 10

fn check_stands(seed: u64, count: StandCount) {
  var rng = random.new(seed)
  treatments = random_world(edit rng).treatments
  stands = List.filled_by(count, _ => World { ..random_world(edit rng), treatments })
  proposal = Proposal { ..random_proposal(edit rng, "new"), soils: [] }
  room = stands.sum(stand => stand.most_sets(proposal))

  forest = side_by_side(stands)
  limit = count * 100_000
  too_many = allocate(forest, [], [Proposal { ..proposal, sets: room + 1 }], limit)
  expect too_many[0].verdict == :refused(Refusal { reason: :no_suitable_ground })
  if room > 0 {
    just_enough = allocate(forest, [], [Proposal { ..proposal, sets: room }], limit)
    expect just_enough[0].verdict is :granted(_)
  }
}

test "the work for separate stands adds up, and doesn't multiply" (seed: u64, count: StandCount) {
  set_time_limit(120s)
  check_stands(seed, count)
}

test "so it does where two habitats in one stand crowd each other" { check_stands(228, 6) }

fn count_kinds(limit: WorkLimit) -> Map<Text, Int> {
  var counts = Map<Text, Int>()
  for seed in 0..300 {
    for decision in checked_round(u64(seed), limit) {
      counts.increment(match decision.verdict {
        :granted(_) => "granted"
        :refused(refusal) => refusal.reason.name
      })
    }
  }

  counts
}

test "the model's forests often lead to each kind of decision" {
  set_time_limit(120s)
  counts = count_kinds(default_work_limit)
  for kind in ["granted", "blocked", "no_suitable_ground"] { expect counts[kind] >= 150 }
}

test "with no work to spare, they lead to each way of being cut short" {
  set_time_limit(120s)
  counts = count_kinds(0)
  for kind in ["granted", "blocked", "unexplained", "undecided"] { expect counts[kind] >= 10 }
}
