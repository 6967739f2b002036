// Words and sends every 409 that has more fields than a code and a message.
import json { Json }
import server/http { Response }
import ./addresses { Range }
import ./applying
import ./books { Flaw }
import ./merge/sides { Conflict }
import ./policies { max_lookups, max_rules, Rule }
import ./reports { Report }
import ./zones

// It begins as other errors do. A field that's none isn't sent.
data Body is Json {
  error: Text,
  message: Text,
  policy: Text? = none,
  chain: List<Text>? = none,
  rule: Rule? = none,
  disputed: List<Range>? = none,
  lookups: Int? = none,
  lookup_limit: Int? = none,
  domains: List<Text>? = none,
  report: Report? = none,
}

fn respond(body: Body) -> Response { http.json(409, json.encode(body)) }

pub fn of_edit(refusal: applying.Refusal) -> Response {
  respond(match refusal {
    :unknown_revision(policy) => Body {
      error: "unknown_revision",
      message: "the policy has no such revision",
      policy,
    }
    :flaw(flaw) => body_for_flaw(flaw)
    :conflict(conflict) => body_for_conflict(conflict)
    :taken_back(policy, rule) => Body {
      error: "taken_back",
      message: "since your base revision, the same change has been made and then reversed",
      policy,
      rule,
    }
  })
}

fn body_for_flaw(flaw: Flaw) -> Body {
  match flaw {
    :inclusion_loop(chain) => Body {
      error: "inclusion_loop",
      message: "a policy would include itself",
      chain,
    }
    :unknown_policy(policy) => Body {
      error: "unknown_policy",
      message: "there's no such policy",
      policy,
    }
    :too_many_lookups(policy) => Body {
      error: "too_many_lookups",
      message: "no policy may need over {max_lookups} lookups",
      policy,
    }
  }
}

fn body_for_conflict(conflict: Conflict) -> Body {
  match conflict {
    :order_matters(policy, disputed) => Body {
      error: "order_matters",
      message: "what's permitted depends on whether your rules or another edit's go first",
      policy,
      disputed: disputed.listed(),
    }
    :moved_and_removed(policy, rule) => Body {
      error: "moved_and_removed",
      message: "one edit moves a rule that the other removes",
      policy,
      rule,
    }
    :moves_clash(policy) => Body {
      error: "moves_clash",
      message: "no order of the rules suits both your edit and another",
      policy,
    }
    :too_many_rules(policy) => Body {
      error: "too_many_rules",
      message: "the merged policy would have over {max_rules} rules",
      policy,
    }
    :undoes_change(policy, disputed) => Body {
      error: "undoes_change",
      message: "the merge would overturn what your edit or another decides for these addresses",
      policy,
      disputed: disputed.listed(),
    }
  }
}

// For a held edit that stays held, because of what its report shows.
pub fn of_approval(take report: Report, has_override: Bool) -> Response {
  (code, message) = if not report.over_limit.is_empty() {
    ("over_limit", "a lookup limit can't be overridden")
  } else if has_override {
    ("stale_override", "the policies have changed, so read this report and override its version")
  } else {
    ("needs_override", "a protected sender would lose permission")
  }

  respond(Body { error: code, message, report })
}

// For a change of a DNS name that would push these domains over their limits.
pub fn of_dns_name(take domains: List<Text>) -> Response {
  message = "under that name, the records would take these domains over their lookup limits"
  respond(Body { error: "over_limit", message, domains })
}

pub fn of_records(refusal: zones.Refusal) -> Response {
  respond(match refusal {
    :over_limit(lookups, lookup_limit) => Body {
      error: "over_limit",
      message: "the domain needs {lookups} lookups, and its limit is {lookup_limit}",
      lookups,
      lookup_limit,
    }
    :unusable_name(policy) => Body {
      error: "bad_name",
      message: "SPF can't use this policy's name",
      policy,
    }
    :part_name_taken(policy, part_name) => Body {
      error: "bad_name",
      message: "this policy needs a record named {part_name}, and that's a policy",
      policy,
    }
  })
}
