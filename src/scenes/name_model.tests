// Compares the server with a model of policies' names.
import json
import server/scenarios { Reply, TestClient }
import ../main { with_server }
import ./helpers/steps { expect_conflict, log_in, set_dns_name }

// In this model, policies' own names and their DNS names all come from the same four.
type Label = a | b | c | d

type NameAction = add(Label) | publish(Label) | set(Label, Label) | unset(Label) | lose_power
type NameActions = List<NameAction> where it.size <= 12

data Named { is_domain: Bool = false, dns_name: Label? = none }
data NameModel { policies: Map<Label, Named> = Map() }

fn Label.host(self) -> Text { "{@name}.net" }

fn NameModel.is_taken(self, wanted: Label, by_other_than: Label) -> Bool {
  @policies.any(
    (own, policy) => own != by_other_than and (own == wanted or policy.dns_name == wanted)
  )
}

fn NameModel.act(edit self, admin: TestClient, action: NameAction) {
  match action {
    :add(own) => {
      reply = admin.put("/policies/{own.host()}", `{"teams":[]}`)
      if @policies.has(own) { return expect_status(reply, 200) }
      if @is_taken(own, own) { return expect_conflict(reply, "name_taken") }
      expect_status(reply, 201)
      @policies[own] = Named {}
    }
    :publish(own) => {
      reply = admin.put("/domains/{own.host()}", "\{}")
      edit policy = @policies.get(own) else return expect_status(reply, 404)
      if policy.dns_name is not none { return expect_conflict(reply, "has_dns_name") }
      expect_status(reply, if policy.is_domain { 200 } else { 201 })
      policy.is_domain = true
    }
    :set(own, wanted) => {
      reply = set_dns_name(admin, own.host(), wanted.host())
      policy = @policies.get(own) else return expect_status(reply, 404)
      if policy.is_domain { return expect_conflict(reply, "is_domain") }
      if @is_taken(wanted, own) { return expect_conflict(reply, "name_taken") }
      expect_status(reply, 200)
      @policies[own] = Named { dns_name: wanted }
    }
    :unset(own) => {
      reply = admin.delete("/policies/{own.host()}/dns_name")
      if @policies.get(own)?.dns_name is none { return expect_status(reply, 404) }
      expect_status(reply, 200)
      @policies[own] = Named {}
    }
    :lose_power => {
      scenarios.power_loss()
      scenarios.start([])
    }
  }
}

fn expect_status(reply: Reply, status: Int) { expect reply.status() == status }

test "names are given and refused as a model says, and no two policies are published at one" (
  actions: NameActions,
) with scenarios {
  set_time_limit(5m)
  with_server(() => {
    admin = log_in("root")
    var model = NameModel {}

    // It starts with two policies, so that a short run has something to name.
    for action in [NameAction.add(:a), :add(:b)] + actions {
      model.act(admin, action)
      var published = Set<Text>()
      for own, policy in model.policies {
        shown = json.parse(admin.get("/policies/{own.host()}").body).at("dns_name").opt_text()
        expect shown == policy.dns_name?.host()
        published.add(shown else own.host())
      }

      expect published.size == model.policies.size
    }
  })
}
