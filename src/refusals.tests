import ./address_sets { AddressSet }
import ./samples

// `fields` are all that follow the message.
fn expect_sent(response: Response, code: Str, fields: Str) {
  body = response.bytes()?.utf8() else panic("it has no text")
  message = json.quote(json.parse(body).at("message").text())
  expect response.status == 409
  expect body == "\{\"error\":\"{code}\",\"message\":{message},{fields}}"
}

test "each refusal of an edit has its code, and just its own fields" {
  (rule, disputed) = (Rule.include("a"), AddressSet.of(samples.range("::1")))
  with_rule = `"policy":"p","rule":{"include":"a"}`
  with_disputed = `"policy":"p","disputed":["::1"]`
  (refusal, code, fields) = each<(applying.Refusal, Str, Str)>(
    (:unknown_revision("p"), "unknown_revision", `"policy":"p"`),
    (:flaw(:inclusion_loop(["p", "p"])), "inclusion_loop", `"chain":["p","p"]`),
    (:flaw(:unknown_policy("p")), "unknown_policy", `"policy":"p"`),
    (:flaw(:too_many_lookups("p")), "too_many_lookups", `"policy":"p"`),
    (:conflict(:moved_and_removed("p", rule)), "moved_and_removed", with_rule),
    (:conflict(:too_many_rules("p")), "too_many_rules", `"policy":"p"`),
    (:conflict(:moves_clash("p")), "moves_clash", `"policy":"p"`),
    (:conflict(:order_matters("p", disputed)), "order_matters", with_disputed),
    (:conflict(:undoes_change("p", disputed)), "undoes_change", with_disputed),
    (:taken_back("p", rule), "taken_back", with_rule),
  )

  expect_sent(of_edit(refusal), code, fields)
}

test "so has each refusal of a domain's records or a DNS name" {
  expect_sent(of_records(:over_limit(4, 3)), "over_limit", `"lookups":4,"lookup_limit":3`)
  expect_sent(of_records(:unusable_name("p")), "bad_name", `"policy":"p"`)
  expect_sent(of_records(:part_name_taken("p", "_part2.p.net")), "bad_name", `"policy":"p"`)
  expect_sent(of_dns_name(["a.com"]), "over_limit", `"domains":["a.com"]`)
}
