// What players are sent. It's all made from a `View`, which has nothing that they mustn't know.
import json { Json }
import ./duel { Terms, View }

pub data DuelReply is Json { id: Text, terms: Terms, invitation: Text?, rival: Text? }
pub data DuelsReply is Json { duels: List<DuelReply>, next: Text? }

pub fn duel_reply(id: Str, view: View) -> DuelReply {
  DuelReply { id, terms: view.terms, invitation: view.invitation, rival: view.rival_name }
}
