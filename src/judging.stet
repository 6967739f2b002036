// The steps from applying an edit to replying, for the routes that submit and approve one.
import json { Json }
import server/http { Response }
import ./applying
import ./edits { Changes, Status }
import ./paging { first_page }
import ./registry { Outcome, Override, Registry }
import ./reports { Report }

// A change that every domain reaches has them all expanded, before and after.
pub const route_options = http.Options { max_body: 512 << 10, cpu: 30s }

// `version` is that of the policies that the edit was compared with.
pub type Judgment { pub readonly status: Status, version: Int, outcome: Outcome }
  claim @outcome.comparison.has_verdict(@outcome.verdict)

// Saves the changes unless they have to be held. The caller stores the edit, with that status.
pub fn judge(edit registry: Registry, changes: Changes, override: Override?) -> Judgment {
  version = registry.version
  outcome = applying.apply(edit registry, changes, override)
  status: Status = if outcome.is_saved { :accepted(registry.version) } else { :held }
  Judgment { status, version, outcome }
}

pub fn Judgment.cuts_off_a_sender(self) -> Bool { not @outcome.verdict.cut_off.is_empty() }

pub fn Judgment.report(edit self) -> Report {
  reports.page(edit @outcome.comparison, @outcome.verdict, @version, first_page)
}

data Judged is Json { id: Text, status: Text, report: Report }

pub fn Judgment.response(edit self, http_status: http.Success, id: Str) -> Response {
  http.json_of(http_status, Judged { id, status: @status.word(), report: @report() })
}
