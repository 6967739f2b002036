# Notes

## Open questions about the spec
None.

## What must always hold
1. No accepted edit makes a policy include itself, however long the way round.
2. No accepted edit pushes a domain over its lookup limit, or further over, and nor does a change of a
   DNS name. An administrator can't override that.
3. The gains and losses reported for a domain are exactly the addresses whose result changed.
4. A protected sender never loses permission unless an administrator overrides that, having seen the
   edit as it would be applied.
5. A merge never drops what another team added, or silently brings back what it removed.
6. Only a policy's own teams and the administrators can edit it.
7. An edit that was acknowledged is never lost, applied twice or applied in part.
8. A merge never permits an address that a policy's current rules shut out, unless the author granted
   it.
9. A merge never accepts a new deny while leaving permitted an address that it took away in its
   author's list.
10. An edit based on the current revision is never refused as `moves_clash`, `undoes_change` or
    `taken_back`.
11. An edit of an older revision never repeats an addition or removal that has since been reversed.
12. A merge never leaves permitted an address that its author shut out by reordering alone.
13. A merge never shuts out an address that both sides permit, unless it drops the rules that decided
    it for both.
14. A receiver that follows RFC 7208 through a domain's records passes exactly the addresses that the
    domain permits, and fails all others, if it allows as many lookups as the domain's limit does.
15. The records that are given never exceed 450 bytes each, or need more lookups than are shown or the
    domain's limit allows.
16. No two policies ever have the same published name, and a domain is always published under its own.
17. Setting or removing a DNS name changes no rule, and no address's result in any domain.
18. An accepted merge keeps every order that both sides agree on, and every reordering that either made,
    among the rules that it keeps.
19. A merge never puts a deny behind an allow or include that it's ahead of on one side, unless the other
    side has it behind.
20. Where both sides removed a rule, a merge never leaves permitted what the author took away by
    removing it.

## Other rules
**Policies and domains**
- An address is either permitted or not. One that no rule matches counts the same as a denied one.
- As in SPF (RFC 7208, 5.2), an include permits what the included policy permits, and for any other
  address the next rule is tried. So a deny inside an included policy doesn't bind the includer.
- Each include costs one lookup, each time that the full expansion reaches it, even if an earlier rule
  would have settled every address. So does each redirect between a policy's records, even if its name
  couldn't be published.
- An IPv4-mapped address is the IPv4 address inside it, so `::/0` doesn't cover it.
- A range is refused if it has bits set after its prefix, or only one of its ends is IPv4.
- Names are spelled as in DNS, in lower case and with no final dot. Other spellings are refused.
- A policy can't have the same rule twice, or include a policy that doesn't exist.
- Policies, domains and accounts are never deleted. To retire a policy, edit it to have no rules.
- A lookup limit can't be set below what the domain needs now. Publishing a domain again without one
  sets it back to 10. For a domain that's already over its limit, that refuses the limit it has too,
  and a higher one that's still too low.
- A domain whose stored rules are over its limit stops only the edits and DNS names that raise its
  count, and is in `over_limit` only for those. Its teams and protected senders can still be changed.
- Protection is for one domain. A range can be protected before it's permitted, and stays protected
  after an override. Only the addresses that are permitted can be cut off.

**Records**
- The networks for a range all lie between its ends. An IPv6 range that spans the IPv4-mapped
  addresses gets no network just for those, since a receiver takes them for IPv4.
- Only `all` is written as `all`. `0.0.0.0/0` and `::/0` are networks like any other.
- A domain whose limit is over 10 gets its records even if it needs more than 10 lookups.

**DNS names**
- A policy that isn't a domain may have its own name as its DNS name. That still gets `has_dns_name`.
- Setting the DNS name that a policy already has makes a new version, but no new revision.
- A policy's own name stays taken while it has a DNS name, but isn't in the way of a `_part` record.
- `has_dns_name` comes before `limit_too_low`, and `name_taken` before `too_many_policies`.
- Lookups, and the lengths of a rule's terms, go by published names. An accepted edit's report goes by
  those of its time, and a held edit's by today's.

**Merging**
- An edit gives each policy's whole new list, and applies to all of its policies or to none.
- If two edits put rules in the same place, or one rule in different places, and rules 18 and 19 leave
  a choice, the edit that was accepted first wins. But if that choice changes what the policy permits,
  the later edit gets `order_matters`, with the disputed ranges. That holds even if no domain would
  notice today.
- Where rules 18 and 19 hold a rule back, the rules after it go ahead in their order if they can. A deny
  does so only if those rules require it, so a new `deny all` at the end doesn't jump to the top.
- A rule that one edit moves and the other removes is a conflict too. Where the lists don't show which
  rule moved, as when two swap, it's always a conflict if the removal would take back a result that the
  reordering changed.
- A loop, an unknown policy, and a rule that's plainly moved and removed come before `moves_clash`,
  whichever policies they're in. It names the edit's first policy that has a clash.
- A deny shuts an address out only if it's the first rule to match it. A deny is new if the base has
  none with the same range, so moving one doesn't make it new.
- For rule 20, removing a rule takes away only the addresses that it decided in the base. It doesn't
  cover those that an earlier rule decided, if the current list still has that one.
- For `taken_back`, it doesn't matter who made the change or reversed it. Rules are the same only if
  they're equal, so an allow of another range is a new change, even if it covers the same addresses.
- An edit that's refused as `moves_clash`, `undoes_change` or `taken_back` isn't judged for domains'
  limits or protected senders. So it gets that error, and not `too_many_held`, or on approval
  `over_limit`, `needs_override` or `stale_override`. The caps of 100 rules and 30 lookups come before
  all three.

**Held edits**
- An edit that makes a loop is refused, with the loop, and not held. So is one that makes any policy,
  published or not, need over 30 lookups for its includes alone. So an unpublished policy at that cap
  stops those that it includes from gaining an include.
- A held edit changes nothing, and is never applied by itself. An administrator's own are held too.
- Its report and its approval merge it afresh. If it would now loop or conflict, both get that 409.
- An override covers every sender in the report of its `version`. Any saved change to any policy or
  domain makes a new version, so the administrator then has to read the report again.
  That includes an accepted edit that changes nothing.
- It can't be approved while its author may no longer edit its policies.

**Reports**
- A report lists each domain that reaches a changed policy, even if its results are the same.
- A sender's chain explains the lowest address that it loses. A limit's chain follows the largest
  increase in lookups. Each ends in a policy that the edit changes, at the rule that was removed, the
  deny that now comes first, or the include that was added.
- If that policy's own redirects rose by more than the net cost of the includes that it added and
  removed, a limit's `cause` is `records_added`. The chain then ends at the added rule whose terms are
  longest (the first, on a tie), or at the policy's last rule if none was added.
- In place of a removed rule, a sender's chain names the first deny in that policy's new list that
  covers the address, if the edit added that deny and any later allow or include there would permit the
  address. That counts even if a second deny comes before it. An include stands for what its policy
  would permit after the edit.
- A page ends early once it has 20,000 ranges and links of chains.
- Later edits never change an accepted edit's report. Its lookups and chains follow the rules above,
  whichever build accepted it, so an old one may show a domain going over its limit. A rejected edit has
  no report.

**Limits**
- There can be 2,000 policies, each with 100 rules and 50 teams, and 50 protected senders for each
  domain. An edit changes up to 10 policies, and an author can have 100 held edits.
