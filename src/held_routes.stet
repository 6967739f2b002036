// The routes for approving and rejecting held edits.
import error
import json { Json }
import server/http { Request, Response, SignedIn, Staff }
import server/saved_state { Tx }
import server/verbs { Verbs }
import ./access
import ./edits { Closing, Edit, Status }
import ./judging
import ./refusals
import ./registry { Override }
import ./state { database, State }

pub fn add_routes(edit router: http.Router<Text>) {
  router.with(judging.route_options, group => group.write("POST /edits/:id/approve", approve))
  router.write("POST /edits/:id/reject", reject)
}

type Reason = Text where not it.is_blank() and it.size <= 2_000, "must be 1 to 2,000 bytes of text"

// `version` is from the report that the administrator read.
data Consent { version: Int, reason: Reason }
data Approval is Json { override: Consent? }

// Judges the edit again, since the policies may have changed while it was held.
fn approve(caller: Staff<Text>, request: Request, id: Str, body: Approval) -> Response {
  database.write(request, caller, (state, tx) => {
    held = held_edit(state, id)
    access.check_author_may_still_edit(state, tx, held)
    override = body.override.map(consent => Override.by(caller, consent.version))
    var judgment = judging.judge(edit state.registry, held.changes, override) catch refusal {
      return refusals.of_edit(refusal)
    }

    if judgment.status is :held {
      return refusals.of_approval(judgment.report(), has_override: override is not none)
    }

    reason = if judgment.cuts_off_a_sender() { body.override?.reason } else { none }
    close(edit state, tx, id, judgment.status, reason)
    judgment.response(200, id)
  })
}

fn reject(caller: SignedIn<Text>, request: Request, id: Str) -> Response {
  database.write(request, caller, (state, tx) => {
    access.check_insider(state, caller)
    access.check_may_reject(tx, held_edit(state, id))
    close(edit state, tx, id, :rejected, none)
    http.empty(204)
  })
}

fn held_edit(state: State, id: Str) -> Edit {
  found = error.found(state.edits.get(id))
  if found.status is not :held { fail error.conflict("the edit isn't held", code: "not_held") }
  if found.closing is not none { panic("an edit that's been closed is never held again") }
  found
}

fn close(edit state: State, tx: Tx, id: Str, status: Status, override_reason: Text?) {
  closing = Closing { by: access.member(tx, tx.user_id).name, at: tx.now, override_reason }
  _ = state.edits.update(id, stored => {
    stored.status = status
    stored.closing = closing
  })
}
