# Reviews

## 2027-01-08, of a94ee66

### Bugs, worst first

**1. A merge can reverse an order that both sides agree on, which silently undoes a block.**
relays.example.com has no rules, and belongs to another team. Ann and Bob both read the same revision of
the domain example.com. Each moves its deny ahead of the include, and Ann also removes the allow.

| List | Rules |
|-|-|
| Base | include relays.example.com, allow 198.51.100.1, deny 192.0.2.7, deny all |
| Ann's, accepted first | deny 192.0.2.7, include relays.example.com, deny all |
| Bob's | deny 192.0.2.7, include relays.example.com, allow 198.51.100.1, deny all |
| **Saved** | **include relays.example.com, deny 192.0.2.7,** deny all |

- *Right answer:* Ann's list, or at worst a 409. Both edits have the deny first. Even where two edits
  disagree on a rule's place, NOTES.md says that the one accepted first wins.
- *What it did:* Bob got 201, with no gains or losses, and the deny was back behind the include. The
  other team then made relays.example.com allow 192.0.2.0/24. Now `check?address=192.0.2.7` on
  example.com gives `is_permitted` true, and its record is
  `v=spf1 include:relays.example.com -ip4:192.0.2.7 -all`. Either author's list would have denied it.
- A retry does the same: Bob's edit is accepted, Ann removes the allow from the current revision, and
  Bob's is sent again without a key.
- If relays.example.com already permits the address, Bob gets 409 `order_matters`, though both sides
  have the same order.
- From a base of three rules, with up to one added by each side, I tried all 966 pairs of edits that share
  two or more rules in the same order. 60 were saved in another order. The smallest are base `abc` with
  `ba` then `cba` (saved as `ab`), `ca` then `cab` (`ac`), and `cb` then `cab` (`bc`).

**2. README.md overstates how many edits fit in memory (minor).** With `STET_MEMORY=512M`, send edits of
ten policies, each with 30 includes of 252-byte names and 70 new allows, and a comment of 2,000 bytes.

- *Right answer:* README.md says that it "holds about 4,000 of the largest edits".
- *What it did:* it gave 507 after 1,509. With 100 allows in each policy and a key on each edit, it held
  3,721.

### For the owner to decide

I saw each of these. They follow README.md and NOTES.md, but could hurt a user.

1. **Should a removal that removes nothing be refused?** From allow 192.0.2.0/24, one edit narrows it to
   /25, and a second from the same base narrows it to /26, or empties the list. The second gets 201,
   and the whole /25 stays permitted. If the emptying comes first, the narrowing gets `undoes_change`.
2. **Should a new deny also hold for an address that wasn't yet permitted?** From allow 198.51.100.1, one
   edit puts allow 192.0.2.0/24 first, and another puts deny 192.0.2.7 last. Both get 201, in either
   order, and 192.0.2.7 is permitted. Likewise, a new allow can land behind a new deny and grant nothing.
3. **Should `taken_back` cover moves?** An edit moves an allow above a deny, and someone moves it back.
   Sent again without a key, the first edit gets 201 and lets the blocked address in.
4. **Should an edit be held, or reported, if it leaves a domain without records?** A team adds an include of
   a short-named policy to one that another team's domain includes. It gets 201 with no warning, and
   that domain's records then get `bad_name`. Removing a DNS name does the same, as its ticket asks.
5. **Should an unpublished policy be able to stop another team's edits?** One team's draft includes a
   domain, and has 30 lookups in all. Adding an include to that domain then gets `too_many_lookups`, even
   for an administrator, though the domain would need just 2 of its 10.
6. **Should a block hold against an edit of another policy?** A team whose policy is included ahead of a
   deny can permit that address with an ordinary edit. The report does show the gain.
7. **Should records that need over 10 lookups come with a warning?** With a limit of 30, records that need
   11 get 200, though RFC 7208 receivers give up after 10.

NOTES.md's open question also stands. A DNS name that costs one redirect too many gets `over_limit`.

### What else I tried, and found no bug in

All of it was against the built server.
- About 54,000 random edits, stale edits, approvals and DNS names, against a model of my own. It checked
  gains and losses, protected senders, lookups, the records' exact text, `bad_name` and `name_taken`, that
  previews match edits, and that old reports stay the same after later changes and kills.
- Odd ranges, those around the IPv4-mapped block, repeated JSON keys, and odd names, revisions and cursors.
- Strangers, other teams, an author who has lost access, and a keyed retry after a kill. After its author
  is removed from any team, a keyed retry gets `already_done`, which README.md doesn't mention.
- 16 approvals of one edit at once, 16 requests for one name, and 64 edits of one revision.
- A held edit's report on 1,999 domains, page by page (4 s in all), and an edit that includes 300 policies
  of the widest ranges (1.2 s).
- Reads, previews, signing in and restarts with memory full, and data reached through a link.
- A journal cut in half. After a clean stop, the server refuses to start. After a kill, the store takes it
  for a torn write, logs that, and starts without the later edits.

I didn't try data from an older build.
