// What players are sent. It's made only from values that have nothing they mustn't know.
import json { Json }
import ./drawing
import ./duel { Terms, View }
import ./expedition { Entry }
import ./race { Findings, Standing }
import ./sketch { fragment_replies, FragmentReply }
import ./story { step_reply, StepReply }

pub type Status = waiting_for_your_maze | waiting_for_rival | racing | abandoned

pub data DuelReply is Json {
  id: Text,
  status: Status,
  terms: Terms,
  invitation: Text?,
  rival: Text?,
  race: Standing?,
  your_maze: List<Text>?,
}

pub data DuelsReply is Json { duels: List<DuelReply>, next: Text? }

fn status_of(view: View) -> Status {
  if view.standing is not none { return :racing }
  if view.rival_name is none and view.invitation is none { return :abandoned }
  if view.own_plan is none { :waiting_for_your_maze } else { :waiting_for_rival }
}

pub fn duel_reply(id: Str, view: View) -> DuelReply {
  DuelReply {
    id,
    status: status_of(view),
    terms: view.terms,
    invitation: view.invitation,
    rival: view.rival_name,
    race: view.standing,
    your_maze: view.own_plan.map(plan => drawing.draw(plan)),
  }
}

pub data WalkReply is Json { steps: List<StepReply>, race: Standing }

pub fn walk_reply(entries: [Entry], view: View) -> WalkReply {
  race = view.standing else panic("steps are only taken in a race")
  WalkReply { steps: entries.map(entry => step_reply(entry)), race }
}

pub data NotebookReply is Json {
  has_treasure: Bool,
  fragments: List<FragmentReply>,
  journal: List<StepReply>,
}

pub fn notebook_reply(findings: Findings) -> NotebookReply {
  NotebookReply {
    has_treasure: findings.has_treasure,
    fragments: fragment_replies(findings.notebook),
    journal: findings.journal.map(entry => step_reply(entry)),
  }
}
