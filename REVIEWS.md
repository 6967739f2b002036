# Reviews

## 2027-01-08, of a94ee66

### Bugs, worst first

**1. A merge can reverse an order that both sides agree on, which silently undoes a block.**
relays.example.com has no rules, and belongs to another team. Ann and Bob both read the same revision of
the domain example.com. Each moves its deny ahead of the include, and Ann also removes the allow.

| List | Rules |
|-|-|
| Base | include relays.example.com, allow 198.51.100.1, deny 192.0.2.7, deny all |
| Ann's, accepted first | deny 192.0.2.7, include relays.example.com, deny all |
| Bob's | deny 192.0.2.7, include relays.example.com, allow 198.51.100.1, deny all |
| **Saved** | **include relays.example.com, deny 192.0.2.7,** deny all |

- *Right answer:* Ann's list, or at worst a 409. Both edits have the deny first. Even where two edits
  disagree on a rule's place, NOTES.md says that the one accepted first wins.
- *What it did:* Bob got 201, with no gains or losses, and the deny was back behind the include. The
  other team then made relays.example.com allow 192.0.2.0/24. Now `check?address=192.0.2.7` on
  example.com gives `is_permitted` true, and its record is
  `v=spf1 include:relays.example.com -ip4:192.0.2.7 -all`. Either author's list would have denied it.
- A retry does the same: Bob's edit is accepted, Ann removes the allow from the current revision, and
  Bob's is sent again without a key.
- If relays.example.com already permits the address, Bob gets 409 `order_matters`, though both sides
  have the same order.
- From a base of three rules, with up to one added by each side, I tried all 966 pairs of edits that share
  two or more rules in the same order. 60 were saved in another order. The smallest are base `abc` with
  `ba` then `cba` (saved as `ab`), `ca` then `cab` (`ac`), and `cb` then `cab` (`bc`).

**2. README.md overstates how many edits fit in memory (minor).** With `STET_MEMORY=512M`, send edits of
ten policies, each with 30 includes of 252-byte names and 70 new allows, and a comment of 2,000 bytes.

- *Right answer:* README.md says that it "holds about 4,000 of the largest edits".
- *What it did:* it gave 507 after 1,509. With 100 allows in each policy and a key on each edit, it held
  3,721.

### For the owner to decide

I saw each of these. They follow README.md and NOTES.md, but could hurt a user.

1. **Should a removal that removes nothing be refused?** From allow 192.0.2.0/24, one edit narrows it to
   /25, and a second from the same base narrows it to /26, or empties the list. The second gets 201,
   and the whole /25 stays permitted. If the emptying comes first, the narrowing gets `undoes_change`.
2. **Should a new deny also hold for an address that wasn't yet permitted?** From allow 198.51.100.1, one
   edit puts allow 192.0.2.0/24 first, and another puts deny 192.0.2.7 last. Both get 201, in either
   order, and 192.0.2.7 is permitted. Likewise, a new allow can land behind a new deny and grant nothing.
3. **Should `taken_back` cover moves?** An edit moves an allow above a deny, and someone moves it back.
   Sent again without a key, the first edit gets 201 and lets the blocked address in.
4. **Should an edit be held, or reported, if it leaves a domain without records?** A team adds an include of
   a short-named policy to one that another team's domain includes. It gets 201 with no warning, and
   that domain's records then get `bad_name`. Removing a DNS name does the same, as its ticket asks.
5. **Should an unpublished policy be able to stop another team's edits?** One team's draft includes a
   domain, and has 30 lookups in all. Adding an include to that domain then gets `too_many_lookups`, even
   for an administrator, though the domain would need just 2 of its 10.
6. **Should a block hold against an edit of another policy?** A team whose policy is included ahead of a
   deny can permit that address with an ordinary edit. The report does show the gain.
7. **Should records that need over 10 lookups come with a warning?** With a limit of 30, records that need
   11 get 200, though RFC 7208 receivers give up after 10.

NOTES.md's open question also stands. A DNS name that costs one redirect too many gets `over_limit`.

### What else I tried, and found no bug in

All of it was against the built server.
- About 54,000 random edits, stale edits, approvals and DNS names, against a model of my own. It checked
  gains and losses, protected senders, lookups, the records' exact text, `bad_name` and `name_taken`, that
  previews match edits, and that old reports stay the same after later changes and kills.
- Odd ranges, those around the IPv4-mapped block, repeated JSON keys, and odd names, revisions and cursors.
- Strangers, other teams, an author who has lost access, and a keyed retry after a kill. After its author
  is removed from any team, a keyed retry gets `already_done`, which README.md doesn't mention.
- 16 approvals of one edit at once, 16 requests for one name, and 64 edits of one revision.
- A held edit's report on 1,999 domains, page by page (4 s in all), and an edit that includes 300 policies
  of the widest ranges (1.2 s).
- Reads, previews, signing in and restarts with memory full, and data reached through a link.
- A journal cut in half. After a clean stop, the server refuses to start. After a kill, the store takes it
  for a torn write, logs that, and starts without the later edits.

I didn't try data from an older build.

## 2027-01-08, a second review, of f110870

The code is the same as in the review above, and its bugs aren't repeated here.

### Bugs, worst first

**1. When two edits move one rule in opposite directions, the later can erase the earlier.** Ann and Bob
both read the same revision of a domain. Ann moves the /24 up one place, which lets in 192.0.2.7. Bob
moves it down one place, which changes no result.

| List | Rules |
|-|-|
| Base | deny 192.0.2.7, allow 192.0.2.0/24, allow 198.51.100.1, deny all |
| Ann's, accepted first | **allow 192.0.2.0/24,** deny 192.0.2.7, allow 198.51.100.1, deny all |
| Bob's | deny 192.0.2.7, allow 198.51.100.1, **allow 192.0.2.0/24,** deny all |
| Saved | Bob's list, with nothing of Ann's edit |

- *Right answer:* 409 `order_matters`, disputing 192.0.2.7. NOTES.md says that if two edits put one rule
  in different places, the first wins, and the later is refused if that choice changes what's permitted.
  Bob does get that 409 if another allow lies between the deny and the /24. If the edits are read as
  moving different rules, both moves should be kept.
- *What it did:* Bob got 201, and 192.0.2.7 was shut out again. His report shows that loss, and he's held
  only if the address is protected. Ann isn't told.
- If Bob goes first, Ann gets 201 with no domain in her report. Nothing changes, and 192.0.2.7 stays denied.
- It can undo a block with no sign in any report. The base is include relays.example.com (which has no
  rules), deny 192.0.2.7, allow 198.51.100.1, deny all. Ann moves the deny up one place, and then Bob
  moves it down one. Both get 201, and Bob's list is saved, where Ann's should have won. Once
  relays.example.com allows 192.0.2.0/24, the domain permits 192.0.2.7.
- Unlike bug 1 above, the sides disagree here, so keeping every agreed order wouldn't mend it. From bases
  of two to six rules, I tried all 924 pairs of different single moves. In 20, nothing was left of the
  accepted one. The smallest are base `abc` with `bac` then `acb`, and base `abcd` with `bacd` then
  `acdb`. Each is saved as the later list.

**2. A keyed retry can get `already_done` for a small reply (minor).** With `STET_MEMORY=512M`, fill over
half of memory, as with 1,200 edits like those in bug 2 above. Then send an edit that affects 50 or more
domains twice, with one `idempotency-key`.

- *Right answer:* the first reply. README.md says that a retry gets `already_done` only if that reply
  "was very large".
- *What it did:* the first reply was 201, of 6 KB, and the retry got 409 `already_done`. That has no `id`,
  and doesn't say whether the edit was accepted or held. It wasn't applied twice. With more memory free,
  a reply of 265 KB was repeated.

**3. Large previews and reports stop when memory is full (minor).** With `STET_MEMORY=512M`, give each of
960 domains a protected sender and a policy of its own that includes one shared policy. Send other edits
until they get 507. Then preview giving the shared policy 16 includes, of 100 ranges each.

- *Right answer:* the report. README.md says that reads and previews still work then.
- *What it did:* 503 `unavailable`, even with `limit=1`, and after a restart. With 8 includes it got 200.
  With 28, and 50 senders on one domain, the preview got 200 before memory was full. Afterwards both it
  and that held edit's report got 503.

### For the owner to decide

1. **Should a new rule stay behind the rule that its author put it behind?** From deny 192.0.2.7, allow
   198.51.100.1, deny all, Ann adds an include of an empty policy just after the first deny. Bob swaps the
   first two rules. Both get 201, and the include is saved first, ahead of that deny. Once the included
   policy permits 192.0.2.7, so does the domain. It's fair only if Bob meant to move the deny down.
2. **Should moving a range to another policy count as bringing it back?** A domain includes a and b. Ann
   removes an allow from a. Bob, from the earlier revision, moves it from a to b in one edit. He gets 201,
   and the range is permitted again. His report shows the gain, though he asked for none.
3. **Should anyone be able to join under any free name?** Administrators fill teams by name alone. A
   stranger can join as `rооt`, with Cyrillic letters, and `GET /teams` would show it just like `root`.

### What else I tried, and found no bug in

All of it was against the built server.
- Data from the builds of 3e6de1a, 5f638b2 and e6508c6, after a stop or a kill, in 24 random runs of 300
  steps before the upgrade and 300 after. Policies, edits, teams, permitted ranges, and old reports' gains
  and losses stayed the same, and keyed retries got their first replies. Once a DNS name was set, each
  older build refused to start, and the data was unharmed.
- 1,969 domains that an older build saved, each now needing about 47,000 lookups. Their senders could
  still be changed. An edit took up to 4 s, and a DNS name 7 s.
- 1,970 domains with 100-byte names and 50 teams each, over a chain of 29 includes. No request that I
  timed took 0.1 s.
- A stop, a kill and a journal that couldn't grow, each while eight clients sent edits of three policies.
  With keyed retries, none was lost, applied twice or applied in part. A second server on the same data
  refused to start.
- Every list, page by page and by status, and pages of the largest edits. Bodies with missing, null,
  unknown or mistyped fields, odd members' names, and README.md's example.

I didn't check chains against a model, or set the clock back.
