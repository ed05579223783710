// Finds the studies that are in a proposal's way. It isn't enough for a study to rule out a choice,
// since no answer may be able to use that choice. So a study is only named along with an answer for
// the empty forest that it spoils.

import ./forest { PlotId }
import ./puzzle { ChoiceId, Puzzle }
import ./schedule { StudyId }
import ./search/draft { Draft }
import ./search/probe { Probe }
import ./search/refitting { Refitter }
import ./search/work { WorkLimit }
import ./studies { Booking }

pub data Obstacle {
  rules_out: List<ChoiceId> = [],
  // The plots on which it rules out a choice that some answer is known to use.
  blocks: Set<PlotId> = Set(),
  example: List<ChoiceId> = [],  // The first such answer.
}

pub type Survey {
  puzzle: read Puzzle,
  known: List<ChoiceId>,                   // An answer for the empty forest.
  pub readonly obstacles: List<Obstacle>,  // One for each study.
  // These two have an entry for each choice.
  ruled_out_by: List<List<StudyId>>,
  is_usable: List<Bool>,
}

pub fn Survey.new(
  puzzle: Puzzle,
  known: [ChoiceId],
  study_count: Size,
  take ruled_out_by: List<List<StudyId>>,
) -> Survey {
  var obstacles = List.filled(study_count, Obstacle {})
  for id, studies in ruled_out_by {
    for study in studies { obstacles[study].rules_out.push(id) }
  }

  is_usable = List.filled(puzzle.choices.size, false)
  var survey = Survey { puzzle, known, obstacles, ruled_out_by, is_usable }
  survey.note(known)
  survey
}

// Records which studies spoil this answer, and where.
fn Survey.note(edit self, answer: [ChoiceId]) {
  for id in answer {
    if replace(edit @is_usable[id], true) { continue }
    for study in @ruled_out_by[id] {
      edit obstacle = @obstacles[study]
      if obstacle.blocks.is_empty() { obstacle.example = answer }
      obstacle.blocks.add(@puzzle.choices[id].plot)
    }
  }
}

pub fn Survey.example(self, study: StudyId, candidates: [Booking]) -> List<Booking> {
  @obstacles[study].example.map(id => candidates[id])
}

// Whether an answer that used this choice would show anything new.
fn Survey.is_in_doubt(self, id: ChoiceId) -> Bool {
  plot = @puzzle.choices[id].plot
  not @is_usable[id] and @ruled_out_by[id].any(study => not @obstacles[study].blocks.has(plot))
}

// Looks for an answer with each choice that's in doubt, by changing `known` a little, and where
// that fails by searching. Returns false if the limit left some in doubt.
pub fn Survey.complete(edit self, limit: WorkLimit) -> Bool {
  var draft = Draft.new(@puzzle, @known)
  for id in 0..@puzzle.choices.size {
    if @is_in_doubt(id) and draft.bring_in(id) { @note(draft.answer) }
  }

  var probe = Probe.new(@puzzle, limit), unsettled = List<ChoiceId>()
  for id in 0..@puzzle.choices.size {
    if not @is_in_doubt(id) { continue }
    match probe.fit_around(id) {
      :found(answer) => @note(answer)
      :impossible => {}
      :gave_up => unsettled.push(id)
    }
  }

  not unsettled.any(id => @is_in_doubt(id))
}

// `is_exact` is false if a study was left out because a search gave up.
pub data Narrowed { left_out: List<StudyId>, is_exact: Bool }

// Starts from an answer for the empty forest, and puts back each study that still leaves one.
// Returns those that it couldn't put back. Experiments are tried first, and then grants by
// priority, so that the studies it names are the ones with the least right to stay.
pub fn Survey.narrow(edit self, limit: WorkLimit) -> Narrowed {
  var answer = copy @known, ruled_out = List<ChoiceId>(), left_out = List<StudyId>()
  var refitter = Refitter.new(@puzzle, limit)
  for study in 0..@obstacles.size {
    size_before = ruled_out.size
    ruled_out.extend(@obstacles[study].rules_out)
    if not answer.any(id => @ruled_out_by[id].has(study)) { continue }

    if refitter.refit(answer, ruled_out) is some(another) {
      @note(another)
      answer = another
    } else {
      ruled_out.truncate(size_before)
      left_out.push(study)
    }
  }

  Narrowed { left_out, is_exact: not refitter.has_given_up }
}
