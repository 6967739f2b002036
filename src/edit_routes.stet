// The routes for submitting edits and reading them.
import error
import json { Json }
import server/http { Request, Response, SignedIn }
import server/verbs { Verbs }
import ./access
import ./applying
import ./comparison { Comparison }
import ./edits { Change, Changes, Closing, Comment, Edit }
import ./judging
import ./paging { first_page, PageSize, PageWanted }
import ./refusals
import ./registry { Registry }
import ./reports
import ./state { database }

const max_held_per_author = 100

pub fn add_routes(edit router: http.Router<Text>) {
  router.read("GET /edits", list)
  router.read("GET /edits/:id", show)
  router.with(judging.route_options, group => {
    group.write("POST /edits", submit)
    group.read("POST /previews", preview)
    group.read("GET /edits/:id/report", show_report)
  })
}

type StatusWord = held | accepted | rejected

data Search is http.Query {
  status: StatusWord?,
  from: Text = first_page.from,
  limit: PageSize = first_page.limit,
}

data EditList is Json { edits: List<EditView>, next: Text? }

// The newest come first.
fn list(caller: SignedIn<Text>, request: Request, search: Search) -> EditList {
  database.read(request, state => {
    access.check_insider(state, caller)
    page = if search.status is some(status) {
      found = state.edits.all_with_key(it => it.status, status.name)
      found.reversed().page(search.from, search.limit, (id, stored) => view_of(id, stored))
    } else {
      state.edits.all()
        .reversed()
        .page(search.from, search.limit, (id, stored) => view_of(id, stored))
    }

    EditList { edits: page.items, next: page.next }
  })
}

data EditView is Json {
  id: Text,
  status: Text,
  author: Text,
  submitted_at: Moment,
  comment: Text,
  changes: List<Change>,
  accepted_as_version: Int?,
  closed: Closing?,
}

fn view_of(id: Str, stored: Edit) -> EditView {
  EditView {
    id,
    status: stored.status.word(),
    author: stored.author_name,
    submitted_at: stored.submitted_at,
    comment: stored.comment,
    changes: stored.changes,
    accepted_as_version: if stored.status is :accepted(version) { version } else { none },
    closed: stored.closing,
  }
}

fn show(caller: SignedIn<Text>, request: Request, id: Str) -> EditView {
  database.read(request, state => {
    access.check_insider(state, caller)
    view_of(id, error.found(state.edits.get(id)))
  })
}

data Submission is Json { changes: Changes, comment: Comment = "" }

fn submit(caller: SignedIn<Text>, request: Request, body: Submission) -> Response {
  database.write(request, caller, (state, tx) => {
    access.check_insider(state, caller)
    author = access.member(tx, tx.user_id)
    if not access.may_edit(state, tx.user_id, tx.role, body.changes) {
      fail error.forbidden("only a policy's own teams can edit it", code: "not_your_policy")
    }

    var judgment = judging.judge(edit state.registry, body.changes, none) catch refusal {
      return refusals.of_edit(refusal)
    }

    if judgment.status is :held
        and state.edits.count_by(it => it.held_by, author.id) >= max_held_per_author {
      fail error.conflict(
        "you already have {max_held_per_author} held edits",
        code: "too_many_held",
      )
    }

    id = tx.new_id()
    state.edits.insert(id, Edit {
      author_id: author.id,
      author_name: author.name,
      submitted_at: tx.now,
      comment: body.comment,
      changes: body.changes,
      status: judgment.status,
    })

    judgment.response(if judgment.status is :held { 202 } else { 201 }, id)
  })
}

// Reports what an edit would do, and saves nothing. It may be to any team's policies.
fn preview(
  caller: SignedIn<Text>,
  request: Request,
  wanted: PageWanted,
  body: Submission,
) -> Response {
  database.read(request, state => {
    access.check_insider(state, caller)
    preview_response(state.registry, body.changes, wanted)
  })
}

// A held edit is compared with the policies as they are now, since that's what approving it would
// change. An accepted one is compared with those that it replaced.
fn show_report(caller: SignedIn<Text>, request: Request, id: Str, wanted: PageWanted) -> Response {
  database.read(request, state => {
    access.check_insider(state, caller)
    (stored, registry) = (error.found(state.edits.get(id)), state.registry)
    match stored.status {
      :held => preview_response(registry, stored.changes, wanted)
      :accepted(version) => {
        compared = Comparison(registry.book_at(version - 1), registry.book_at(version))
        report_response(compared, version - 1, wanted)
      }
      :rejected => fail error.conflict("a rejected edit has no effect", code: "rejected")
    }
  })
}

fn preview_response(registry: Registry, changes: Changes, wanted: PageWanted) -> Response {
  // The version that an administrator would override is that of the policies in the report.
  claim before reports.page(shown, _, version, _) {
    version == registry.version and applying.shows_edit(shown, registry, changes)
  }

  compared = applying.preview(registry, changes) catch refusal { return refusals.of_edit(refusal) }
  report_response(compared, registry.version, wanted)
}

fn report_response(take compared: Comparison, version: Int, wanted: PageWanted) -> Response {
  verdict = compared.verdict()
  http.json_of(200, reports.page(edit compared, verdict, version, wanted))
}
