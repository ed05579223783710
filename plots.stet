// The library's entry point: grants forest plots to competing studies. It uses no ports.

pub module

import json
import ./src/conditions
import ./src/forest
import ./src/geometry
import ./src/pipeline
import ./src/proposals
import ./src/refusals
import ./src/report as reports
import ./src/request as requests
import ./src/search/work
import ./src/studies
import ./src/warnings

// What goes in.
pub type Request = requests.Request
pub type PlotEntry = requests.PlotEntry
pub type TreatmentEntry = requests.TreatmentEntry
pub type ExperimentEntry = requests.ExperimentEntry
pub type ProposalEntry = requests.ProposalEntry
pub type TreatedPlot = requests.TreatedPlot
pub type Rectangle = geometry.Rectangle
pub type Years = studies.Years

// The values that their fields may have.
pub type Name = requests.Name
pub type Coordinate = geometry.Coordinate
pub type Meters = geometry.Meters
pub type Year = studies.Year
pub type YearCount = forest.YearCount
pub type Positive = proposals.Positive
pub type ControlCount = proposals.ControlCount
pub type NonNegative = conditions.NonNegative

// What comes out.
pub type Report = reports.Report
pub type GrantEntry = reports.GrantEntry
pub type PlotSet = reports.PlotSet
pub type RefusalEntry = reports.RefusalEntry
pub type BlockerEntry = reports.BlockerEntry
pub type Reason = refusals.Reason
pub type Condition = conditions.Condition
pub type SpoiledControls = warnings.SpoiledControls
pub type UnknownGround = warnings.UnknownGround
pub type HabitatField = warnings.HabitatField
pub type Invalid = requests.Invalid
pub type Kind = requests.Kind

// How much work one search may waste before it gives up. A higher limit moves no firm grant.
pub type WorkLimit = work.WorkLimit
pub const default_work_limit = work.default_work_limit

// An unknown field is an error, since a misspelled `drains_to` or `controls` would otherwise leave
// plots unprotected.
pub fn parse(text: [u8]) -> Request fails json.Error { json.decode_strict<Request>(text) }

// Decides every proposal, or fails if the request is inconsistent.
pub fn decide(request: Request, limit: WorkLimit = default_work_limit) -> Report fails Invalid {
  // All that `pipeline.decide` claims is about this request, and about this report.
  claim if succeeds {
    if pipeline.decide(request, limit) returns report { result == report }
  }

  pipeline.decide(request, limit)
}
