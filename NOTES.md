# Notes

## What must always hold
**Edits**

1. No accepted edit makes a policy include itself, however long the way round.
2. No accepted edit pushes a domain over its lookup limit, or further over, and nor does a change of a
   DNS name. An administrator can't override that.
3. The gains and losses reported for a domain are exactly the addresses whose result changed.
4. A protected sender never loses permission unless an administrator overrides that, having seen the
   edit as it would be applied.
5. Only a policy's own teams and the administrators can edit it.
6. An edit that was acknowledged is never lost, applied twice or applied in part.

**Merges**

7. A merge never drops what another team added, silently brings back what it removed, or repeats an
   addition or removal that has been made and reversed since the edit's base.
8. Among the rules that it keeps, an accepted merge keeps every order that both sides agree on, and every
   reordering that either made. It never puts a deny behind an allow or include that it's ahead of on one
   side, unless the other side has it behind.
9. A merge never permits an address that a policy's current rules shut out, unless the author granted it.
10. A merge never leaves permitted an address that the author's list took away by a new deny, by
    reordering alone, or by removing a rule that the other side removed too.
11. A merge never shuts out an address that both sides permit, unless it drops the rules that decided
    it for both.
12. An edit based on the current revisions is never refused for a conflict with another, such as
    `moves_clash`, `undoes_change` or `taken_back`.

**Records**

13. A receiver that follows RFC 7208 through a domain's records passes exactly the addresses that the
    domain permits, and fails all others, if it allows as many lookups as the domain's limit does.
14. The records that are given never exceed 450 bytes each, or need more lookups than are shown or the
    domain's limit allows.
15. No two policies ever have the same published name, and a domain is always published under its own.
16. Setting or removing a DNS name changes no rule, and no address's result in any domain.

## Other rules
**Policies and domains**
- An address is either permitted or not. One that no rule matches counts the same as a denied one.
- As in SPF (RFC 7208, 5.2), an include permits what the included policy permits, and for any other
  address the next rule is tried. So a deny inside an included policy doesn't bind the includer.
- An include costs its lookup even if an earlier rule would have settled every address, and a redirect
  even if its name couldn't be published.
- An IPv4-mapped address is the IPv4 address inside it, so `::/0` doesn't cover it.
- A range is refused if it has bits set after its prefix, or only one of its ends is IPv4.
- Names are spelled as in DNS, in lower case and with no final dot. Other spellings are refused.
- A policy can't have the same rule twice. A team that's named twice counts once, in its first place.
- Policies, domains and accounts are never deleted. To retire a policy, edit it to have no rules.
- A lookup limit can't be set below what the domain needs now. Publishing a domain again without one
  sets it back to 10. For a domain that's already over its limit, that refuses the limit it has too,
  and a higher one that's still too low.
- Apart from that, such a domain stops only the edits and DNS names that raise its count, and is in
  `over_limit` only for those.
- An unpublished policy that's at the cap of 30 lookups stops those that it includes from gaining an
  include.
- Protection is for one domain. A range can be protected before it's permitted, and stays protected
  after an override. Only the addresses that are permitted can be cut off.

**Records**
- The networks for a range all lie between its ends. An IPv6 range that spans the IPv4-mapped
  addresses gets no network just for those, since a receiver takes them for IPv4.
- Only `all` is written as `all`. `0.0.0.0/0` and `::/0` are networks like any other.

**DNS names**
- A policy that isn't a domain may have its own name as its DNS name. That still gets `has_dns_name`.
- A policy's own name stays taken while it has a DNS name, but isn't in the way of a `_part` record.
- `has_dns_name` comes before `limit_too_low`, and `name_taken` before `too_many_policies`.

**Merges**
- Where rule 8 holds a rule back, the rules after it go ahead in their order if they can. A deny does so
  only if rule 8 requires it, so a new `deny all` at the end doesn't jump to the top.
- A deny shuts an address out only if it's the first rule to match it. A deny is new if the base has
  none with the same range, so moving one doesn't make it new.
- For rule 10, removing a rule takes away only the addresses that it decided in the base. It doesn't
  cover those that an earlier rule decided, if the current list still has that one.
- For `taken_back`, it doesn't matter who made the change or reversed it. Rules are the same only if
  they're equal, so an allow of another range is a new change, even if it covers the same addresses.

**Held edits and versions**
- An administrator's own edits are held like anyone's.
- An accepted edit that changes nothing makes a new version, but no new revision. So does setting the DNS
  name that a policy already has. Either makes an earlier override stale.

**Reports**
- A report lists each domain that reaches a changed policy, even if its results are the same.
- A sender's chain explains the lowest address that it loses. A limit's chain follows the largest
  increase in lookups. If it ends at the added rule whose terms are longest, it takes the first on a tie.
- In place of a removed rule, a sender's chain names the first deny in that policy's new list that
  covers the address, if the edit added that deny and any later allow or include there would permit the
  address. That counts even if a second deny comes before it. An include stands for what its policy
  would permit after the edit.
- Lookups, and the lengths of a rule's terms, go by published names. An accepted edit's report goes by
  those of its time, and a held edit's by today's.
- A page ends early once it has 20,000 ranges and links of chains.
- Later edits never change an accepted edit's report. Its lookups and chains follow today's rules,
  whichever build accepted it, so an old one may show a domain going over its limit. A rejected edit has
  no report.

**Limits**
- There can be 2,000 policies, each with 100 rules and 50 teams. A domain can have 50 protected senders,
  and a lookup limit of up to 30.
- An edit changes up to 10 policies. Its comment can have 2,000 bytes, and so can an override's reason,
  which can't be blank.
- A page's `limit` is from 1 to 200, and is 50 if it's left out.
