// Proves that a judge's list of projects reveals nothing of another judge's seats, scores or
// conflicts. Nothing calls this code. Their list of assignments comes from an index, which a proof
// can't compare across two states, so `judging.assignments_for` claims what's in it instead.
import error
import ./judging
import ./state { Pairing, PairingKey, State }

type Outcome = replied(judging.ProjectList) | refused(error.Error)

fn outcome(state: State, user_id: Str, role: Int) -> Outcome {
  :replied(judging.projects_for(state, user_id, role) catch refusal { return :refused(refusal) })
}

// Adding, changing or removing another judge's pairing makes no difference to GET /me/projects.
pub fn projects_hide_others(
  edit state: State,
  user_id: Str,
  role: Int,
  key: PairingKey,
  pairing: Pairing?,
) -> ProofOnly<Bool> fails nothing {
  claim result

  if key.2 == user_id { return proof_only(true) }
  before = outcome(state, user_id, role)
  if pairing is some(row) { state.pairings.put(key, row) } else { state.pairings.remove(key) }
  after = outcome(state, user_id, role)
  proof_only(identical(before, after))
}
