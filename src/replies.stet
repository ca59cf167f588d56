// What players are sent. It's made only from values that have nothing they mustn't know.
import format { Flat }
import json { Json }
import ./drawing
import ./duel { Terms, View }
import ./expedition { Entry }
import ./grid { Spot }
import ./race { Findings, Report, Standing }
import ./sketch { fragment_replies, FragmentReply }
import ./story { step_reply, StepReply }

pub type Status = waiting_for_your_maze | waiting_for_rival | racing | abandoned

pub data DuelReply is Json {
  id: Text,
  status: Status,
  terms: Terms,
  invitation: Text?,
  rival: Text?,
  race: Standing?,
  your_maze: List<Text>?,
}

pub data DuelsReply is Json { duels: List<DuelReply>, next: Text? }

fn status_of(view: View) -> Status {
  if view.standing is not none { return :racing }
  if view.rival_name is none and view.invitation is none { return :abandoned }
  if view.own_plan is none { :waiting_for_your_maze } else { :waiting_for_rival }
}

pub fn duel_reply(id: Str, view: View) -> DuelReply {
  DuelReply {
    id,
    status: status_of(view),
    terms: view.terms,
    invitation: view.invitation,
    rival: view.rival_name,
    race: view.standing,
    your_maze: view.own_plan.map(plan => drawing.draw(plan)),
  }
}

pub data WalkReply is Json { steps: List<StepReply>, race: Standing }

pub fn walk_reply(entries: [Entry], view: View) -> WalkReply {
  race = view.standing else panic("steps are only taken in a race")
  WalkReply { steps: entries.map(entry => step_reply(entry)), race }
}

pub data NotebookReply is Json {
  has_treasure: Bool,
  fragments: List<FragmentReply>,
  journal: List<StepReply>,
}

pub fn notebook_reply(findings: Findings) -> NotebookReply {
  NotebookReply {
    has_treasure: findings.has_treasure,
    fragments: fragment_replies(findings.notebook),
    journal: findings.journal.map(entry => step_reply(entry)),
  }
}

// A square's true place, from 1 at the north-west corner.
pub data SpotReply is Json { column: Int, row: Int }

fn spot_reply(spot: Spot) -> SpotReply { SpotReply { column: spot.column + 1, row: spot.row + 1 } }

pub data PlacedFragment is Json { fragment: Flat<FragmentReply>, origin: SpotReply }
pub data PlacedStep is Json { told: Flat<StepReply>, position: SpotReply }

pub data ReportReply is Json {
  start: SpotReply,
  position: SpotReply,
  shortest: Size,
  steps_to_go: Size,
  drawing: List<Text>,
  has_treasure: Bool,
  fragments: List<PlacedFragment>,
  journal: List<PlacedStep>,
}

pub fn report_reply(report: Report) -> ReportReply {
  NotebookReply { has_treasure, fragments, journal } = notebook_reply(report.findings)
  var visited = Set.of(report.positions)
  visited.add(report.start)
  ReportReply {
    start: spot_reply(report.start),
    position: spot_reply(report.position),
    shortest: report.shortest,
    steps_to_go: report.steps_to_go,
    drawing: drawing.draw_marked(report.plan, report.position, visited),
    has_treasure,
    fragments: fragments.map(fragment => PlacedFragment {
      fragment: Flat(fragment),
      origin: spot_reply(report.origins[fragment.number - 1]),
    }),
    journal: List.filled_by(journal.size, at => PlacedStep {
      told: Flat(journal[at]),
      position: spot_reply(report.positions[at]),
    }),
  }
}
