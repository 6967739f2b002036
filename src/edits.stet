// An edit as it's submitted and stored.
import json { Json }
import ./names { Name }
import ./policies { Rules }

// `rules` is the whole list as the author wants it, having read the policy at `base_revision`.
pub data Change { policy: Name, base_revision: Int, rules: Rules }
pub Change is Json

pub type Changes = List<Change>
  where 1 <= it.size <= 10 and Set.of(it.map(change => change.policy)).size == it.size,
    "must be 1 to 10 changes, each to a different policy"

pub type Comment = Text where it.size <= 2_000

pub data Edit {
  author_id: Text,
  author_name: Text,
  submitted_at: Moment,
  comment: Comment,
  changes: Changes,
  status: Status,
  closing: Closing? = none,
}

// Who approved or rejected a held edit. It has a reason only if a protected sender was cut off.
pub data Closing { by: Text, at: Moment, override_reason: Text? = none }

pub type Status = held | accepted(version: Int) | rejected

pub fn Status.word(self) -> Str {
  match self {
    :held => "held"
    :accepted(_) => "accepted"
    :rejected => "rejected"
  }
}
