// Compares the server with a model of holds and overrides.
import json
import server/scenarios { Reply, TestClient }
import ../main { with_server }
import ./helpers/steps { add_policy, log_in, override_of, path_of, submit }
import ./helpers/two_teams { permitted }

// In this model, a.com includes "red" and "blue", which each allow some of two hosts.
type Host = Int where 1 <= it <= 2
type Side = red | blue
type Consent = missing | as_first_shown | as_shown_now

type Action =
  | allow(Side, Host)
  | remove(Side, Host)
  | remove_from_both(Host)
  | approve_oldest(Consent)
  | reject_oldest
  | toggle_protection(Host)
  | lose_power

type Actions = List<Action> where it.size <= 12
type Grant = (Side, Host)

data HeldEdit {
  path: Text,
  removed: List<Grant>,
  version: Int,                         // the one in the report that its author was sent
  removed_by_others: List<Grant> = [],  // since it was held
}

data Model {
  grants: List<Grant> = [(:red, 1), (:red, 2), (:blue, 2)],
  protected: List<Host> = [1, 2],
  version: Int,
  held: List<HeldEdit> = [],
  reports: List<(Text, Text)> = [],  // each accepted edit's path, and the report in its reply
}

fn hosts_of(grants: [Grant]) -> List<Host> { Set.of(grants.map(grant => grant.1)).keys().sorted() }

// The hosts' addresses don't touch, so each is a range of its own.
fn address_of(host: Host) -> Text { "10.0.{host}.1" }

fn line_for(side: Side, grants: [Grant]) -> Text {
  allowed = hosts_of(grants.filter(grant => grant.0 == side))
  "{side.name}: {allowed.map(host => "+{address_of(host)}").join(" ")}"
}

fn Model.cuts_off(self, grants: [Grant]) -> Bool {
  @protected.any(host => hosts_of(@grants).has(host) and not hosts_of(grants).has(host))
}

fn Model.accept(edit self, take grants: List<Grant>, reply: Reply) {
  expect reply.text_at("status") == "accepted" and reply.int_at("report.version") == @version
  @reports.push((path_of(reply), reply.json_at("report")))
  removed = @grants.filter(grant => not grants.has(grant))
  for edit held in @held { held.removed_by_others += removed }
  @grants = grants
  @version += 1
}

fn Model.submit(edit self, admin: TestClient, sides: [Side], take grants: List<Grant>) {
  lines = sides.map(side => line_for(side, grants))
  reply = submit(admin, lines.map(line => line[..]))
  if not @cuts_off(grants) { return @accept(grants, reply) }
  expect reply.status() == 202 and reply.int_at("report.version") == @version
  removed = @grants.filter(grant => not grants.has(grant))
  @held.push(HeldEdit { path: path_of(reply), removed, version: @version })
}

fn Model.approve_oldest(edit self, admin: TestClient, consent: Consent) {
  oldest = @held.first() else return
  version = if consent is :as_first_shown { oldest.version } else { @version }
  body: Text = if consent is :missing { "\{}" } else { override_of(version) }
  reply = admin.post("{oldest.path}/approve", body)
  grants = @grants.filter(grant => not oldest.removed.has(grant))
  if oldest.removed.any(grant => oldest.removed_by_others.has(grant) and @grants.has(grant)) {
    expect reply.text_at("error") == "taken_back"
  } else if @cuts_off(grants) and (consent is :missing or version != @version) {
    expect reply.text_at("error")
      == if consent is :missing { "needs_override" } else { "stale_override" }
  } else {
    @accept(grants, reply)
    _ = @held.remove(0)
  }
}

fn Model.act(edit self, admin: TestClient, action: Action) {
  match action {
    :allow(side, host) => @submit(admin, [side], @grants + [(side, host)])
    :remove(side, host) => @submit(admin, [side], @grants.filter(grant => grant != (side, host)))
    :remove_from_both(host) => @submit(admin, Side.all, @grants.filter(grant => grant.1 != host))
    :approve_oldest(consent) => @approve_oldest(admin, consent)
    :reject_oldest => if not @held.is_empty() {
      expect admin.post("{@held.remove(0).path}/reject", "").status() == 204
    }
    :toggle_protection(host) => {
      if @protected.find(host) is some(at) {
        expect admin.delete("/domains/a.com/protected/host{host}").status() == 200
        _ = @protected.remove(at)
      } else {
        protect(admin, host)
        @protected.push(host)
      }

      @version += 1
    }
    :lose_power => {
      scenarios.power_loss()
      scenarios.start([])
    }
  }
}

fn protect(admin: TestClient, host: Host) {
  body = json.object().put("range", address_of(host)).finish()
  expect admin.put("/domains/a.com/protected/host{host}", body).status() == 200
}

test "edits, overrides, protections and power failures in any order agree with a model" (
  actions: Actions,
) with scenarios {
  set_time_limit(5m)
  with_server(() => {
    admin = log_in("root")
    for name in ["a.com", "red", "blue"] { add_policy(admin, name, []) }
    expect admin.put("/domains/a.com", "\{}").status() == 201
    var model = Model { version: 7 }
    for host in model.protected { protect(admin, host) }
    lines = Side.all.map(side => line_for(side, model.grants))
    expect submit(admin, ["a.com: red blue", lines[0], lines[1]]).status() == 201

    // It starts with a held edit, so that a short run has something to approve.
    for action in [Action.remove_from_both(2)] + actions {
      model.act(admin, action)
      expect permitted(admin) == json.encode(hosts_of(model.grants).map(address_of))
      expect admin.get("/edits?status=held").int_at("edits.size") == model.held.size
    }

    for (path, report) in model.reports { expect admin.get("{path}/report").body == report }
  })
}
