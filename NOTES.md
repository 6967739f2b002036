# Notes

## Open questions about the spec
- **Does a deny inside an included policy bind the policy that includes it?** Here it doesn't, as in
  SPF (RFC 7208, 5.2). An include permits what the included policy permits. For any other address,
  the next rule is tried. So one team's closing `deny all` can't shut out another team's senders.
- **What is a lookup?** Here each include costs one, each time that the full expansion reaches it,
  even if an earlier rule would have settled every address. That's the most that SPF could need.
- **Is an edit that makes a loop held?** The spec only says that it isn't accepted. Here it's refused,
  with the loop, since no administrator could let it through.

## What must always hold
1. No accepted edit makes a policy include itself, however long the way round.
2. No domain needs more lookups than its limit. An administrator can't override that.
3. The gains and losses reported for a domain are exactly the addresses whose result changed.
4. A protected sender never loses permission unless an administrator overrides that, having seen the
   edit as it would be applied.
5. A merge never drops what another team added, or silently brings back what it removed.
6. Only a policy's own teams and the administrators can edit it.
7. An edit that was acknowledged is never lost, applied twice or applied in part.
