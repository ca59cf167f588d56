// What players are sent. It's all made from a `View`, which has nothing that they mustn't know.
import json { Json }
import ./drawing
import ./duel { Terms, View }

pub type Status = waiting_for_your_maze | waiting_for_rival | ready

pub data DuelReply is Json {
  id: Text,
  status: Status,
  terms: Terms,
  invitation: Text?,
  rival: Text?,
  your_maze: List<Text>?,
}

pub data DuelsReply is Json { duels: List<DuelReply>, next: Text? }

fn status_of(view: View) -> Status {
  if view.own_plan is none { return :waiting_for_your_maze }
  if view.is_rival_ready { :ready } else { :waiting_for_rival }
}

pub fn duel_reply(id: Str, view: View) -> DuelReply {
  DuelReply {
    id,
    status: status_of(view),
    terms: view.terms,
    invitation: view.invitation,
    rival: view.rival_name,
    your_maze: view.own_plan.map(plan => drawing.draw(plan)),
  }
}
