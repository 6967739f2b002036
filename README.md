# Shared mail sender policy

This is an HTTP service for an email provider whose teams share the policies that say which addresses may
send mail for its domains. A policy is an ordered list of rules, each of which allows a range of
addresses, denies one or includes another policy. The first rule that matches decides, as in SPF. A
domain is a policy that an administrator has published, with a limit on its DNS lookups and a list of
protected senders.

The service merges each edit with those made meanwhile, and reports what every affected domain gains and
loses. It holds an edit that would pass a domain's lookup limit or cut off a protected sender, and shows
the chain of includes that's responsible. It also writes each domain's SPF records.

Its main rules are proved: no accepted edit makes a loop or pushes a domain over its limit, gains and
losses are exact, and no protected sender is cut off without an override. The last two sections say just
[what's proved](#whats-proved) and [what's only tested](#whats-only-tested).

## Running it

Build the server, and start it with a name and a password for its administrator:

    stet build
    ADMIN_NAME=root ADMIN_PASSWORD='a long password' tmp/main

It listens on `HOST` and `PORT` (127.0.0.1:8080), and keeps its data in `DATA` (data/). In another
bash shell, set up a domain with a protected sender, and a team that looks after one of its policies:

    api() { curl -s -w '\n' -X "$2" "127.0.0.1:8080$3" -H "Authorization: Bearer $1" ${4:+--json "$4"}; }
    field() { sed -E "s/.*\"$1\":\"?([^\",}]*).*/\1/"; }
    root=$(curl -s 127.0.0.1:8080/login --json '{"name":"root","password":"a long password"}' | field token)
    ann=$(curl -s 127.0.0.1:8080/join --json '{"name":"ann","password":"another password"}' | field token)

    api $root PUT /teams/ops/members/ann
    api $root PUT /policies/example.com '{"teams":["ops"]}'
    api $root PUT /policies/relays.example.com '{"teams":["ops"]}'
    api $root PUT /domains/example.com '{"lookup_limit":10}'
    api $root PUT /domains/example.com/protected/billing '{"range":"192.0.2.8/30"}'

An edit gives a policy's whole new list of rules. Its `base_revision` is the `revision` that the author
got when they read the policy. Ann reads both policies and fills them in, which is accepted:

    domain=$(api $ann GET /policies/example.com | field revision)
    relays=$(api $ann GET /policies/relays.example.com | field revision)
    api $ann POST /edits '{"changes":[
      {"policy":"example.com","base_revision":'$domain',
       "rules":[{"include":"relays.example.com"},{"deny":"all"}]},
      {"policy":"relays.example.com","base_revision":'$relays',"rules":[{"allow":"192.0.2.0/24"}]}]}'

She reads the relays again, and narrows their range. That would cut off billing, so the edit is held, and
the administrator reads its report:

    relays=$(api $ann GET /policies/relays.example.com | field revision)
    id=$(api $ann POST /edits '{"changes":[
      {"policy":"relays.example.com","base_revision":'$relays',"rules":[{"allow":"192.0.2.128/25"}]}]}' |
      field id)
    report=$(api $root GET /edits/$id/report)
    echo "$report"

The report shows what billing loses, and the chain to the rule that was removed:

    {"version":5,"over_limit":[],"cut_off":["example.com"],"domains":[
      {"name":"example.com","gained":[],"lost":["192.0.2.0/25"],
       "lookups_before":1,"lookups_after":1,"lookup_limit":10,
       "cut_off":[{"sender":"billing","lost":["192.0.2.8/30"],"first_lost":"192.0.2.8",
         "chain":[{"policy":"example.com","rule":{"include":"relays.example.com"}},
                  {"policy":"relays.example.com","rule":{"allow":"192.0.2.0/24"}}],
         "cause":"rule_removed"}]}]}

Its `version` counts the changes that have been saved to all policies and domains. An override names that
version, so that it covers only what the administrator has read:

    version=$(echo "$report" | field version)
    api $root POST /edits/$id/approve '{"override":{"version":'$version',"reason":"billing has moved"}}'

Last, Ann gets the records to put in DNS:

    api $ann GET /domains/example.com/records

They are:

    {"version":6,"lookups":1,"records":[
      {"name":"example.com","strings":["v=spf1 include:relays.example.com -all"]},
      {"name":"relays.example.com","strings":["v=spf1 ip4:192.0.2.128/25 -all"]}]}

## Routes

| Route | Who | What it does |
|-|-|-|
| `POST /join`, `/login`, `/logout` | anyone | Accounts. A new one can do nothing until it's in a team |
| `PUT`, `DELETE /teams/:team/members/:member` | administrator | Adds someone to a team, or removes them |
| `PUT /policies/:name` | administrator | Adds an empty policy, or sets the `teams` that may edit it |
| `PUT`, `DELETE /policies/:name/dns_name` | administrator | Sets the `dns_name` that it's published under, or removes it |
| `PUT /domains/:name` | administrator | Publishes that policy as a domain, or sets its `lookup_limit` (10) |
| `PUT`, `DELETE /domains/:name/protected/:sender` | administrator | Protects a `range`, or stops |
| `GET /teams`, `/policies`, `/edits?status=` | any team | Lists them |
| `GET /policies/:name?revision=` | any team | Its rules, any `dns_name`, and the `revision` to base an edit on |
| `GET /domains/:name` | any team | Every range that it permits, its lookups and its protected senders |
| `GET /domains/:name/check?address=` | any team | Whether it permits an address, and by which chain |
| `GET /domains/:name/records` | any team | Its SPF records, and those of the policies that it reaches |
| `POST /edits` | the policies' teams | 201 if it's accepted, 202 if it's held, and 409 if it's refused |
| `POST /previews` | any team | The report for the same body, with nothing saved |
| `GET /edits/:id`, `/edits/:id/report` | any team | The edit, and what it did or would do now |
| `POST /edits/:id/approve` | administrator | Judges a held edit again. Send `{}`, or an `override` |
| `POST /edits/:id/reject` | administrator or author | Closes a held edit |

An administrator may also do whatever a team may. Lists and reports come in pages: pass a page's
`next` as `?from=`. A range is `all`, an IPv4 or IPv6 address, a CIDR network, or `FIRST-LAST`.
NOTES.md has the finer rules and the limits.

### Retrying an edit

Send each edit with an `idempotency-key` header of its own, and the same one if you retry. A retry within
a day then gets the first reply. Without the key, a retry is a new edit, and is merged like any other.

In two cases a keyed retry gets 409 `already_done` instead, and you can find the edit in `GET /edits`:

- The first reply was very large. Once half of memory is in use, a few KB can be too large.
- The author has since been removed from a team, even if they're still in the policy's own.

### Account names

`POST /join` takes a name of ASCII letters, digits, `.`, `_` and `-`. Any other gets 400 `bad_name`, as
do `.`, `..`, an empty name and one of over 64 characters. Accounts that are already stored, and
`ADMIN_NAME`, needn't keep to those characters. A stored account named by an email address can't be put
in a team, so its holder has to join under a new name.

Anyone can join, and names such as `r00t` remain possible. So an administrator should confirm a name with
its holder before putting it in a team.

## Merging

If a policy has changed since an edit's base revision, the service merges two sides, which are the
policy's current list and the author's. It refuses the edit if it can't keep what both sides meant.
Otherwise it judges the result by each domain's limit and protected senders, and accepts or holds it. An
edit applies to all of its policies or to none.

### What a merge keeps

The merged list has every rule that either side added or both kept, and no other. Lists don't show which
rule moved, so its order goes by pairs. For any two rules that it keeps:

- If both sides have them in the same order, they stay in it.
- If the base has both, and either side reversed them, they're reversed.
- If only one side has both, and there one is a deny ahead of an allow or include, that deny stays ahead.

So a new deny can land earlier than its author put it, and a new allow or include later. If one edit
adds a deny just ahead of an allow, and another moves that allow to the top, the deny goes above it.

Those three conditions can leave a choice, as when both sides put rules in the same place, or one rule in
different places. The edit that was accepted first then wins.

### Why an edit is refused

An edit gets 409 with the first of these errors that applies. Each step covers all of the edit's policies
before the next begins. Except in step 3, the reply's `policy` is the first in the edit that fails it.

1. `unknown_revision` means that the policy has no such revision as the `base_revision`.
2. `moved_and_removed` means that the lists show one side moving a `rule` that the other removes.
   Otherwise, that policy gets `too_many_rules` if its merged list would have over 100 rules.
3. `inclusion_loop` means that a policy would include itself, by the `chain` in the reply.
   `unknown_policy` names an included `policy` that doesn't exist. `too_many_lookups` names one, published
   or not, that would need over 30 lookups for its includes alone. The edit gets whichever is found first.
4. `moves_clash` means that no list meets all three conditions, even if no address's result is at stake.
5. `order_matters` means that the conditions leave a choice which changes what the policy permits. The
   reply lists those addresses as `disputed`.
6. `moved_and_removed` is also given where the lists don't show which rule moved, as when two swap. It
   means that one side changed a result by reordering, and the other's removal of `rule` takes that back.
7. `undoes_change` means that the merge keeps both sides' rules and still defeats one side, as when one
   edit adds a deny and another adds an allow above it. The reply lists the `disputed` addresses.
8. `taken_back` means that the edit adds or removes a `rule`, compared with its base, and a later revision
   made that same change, and the current list has it reversed.

These apply whether or not a domain reaches the policy. A reply looks like this:

    {"error":"undoes_change","message":"…","policy":"relays","disputed":["192.0.2.7"]}

**For `undoes_change`,** the service compares four lists: the base, the current one, the author's and the
merged one. In all four, an include stands for what that policy would permit after the edit. An address
is disputed if the merged list permits it and:

- the current list doesn't, and the author didn't grant it. To grant it, the author's list must
  permit it and the base must not;
- the base permits it, and the author's list shuts it out by a deny that isn't in the base;
- the author's list doesn't, and the base permits it both with and without the rules that the author
  removed; or
- the author's list doesn't, the base does, and neither the current list nor the author's still has the
  rule that decided it in the base. So removing a /24 is refused if another edit has narrowed it to a /25.

An address is also disputed if the current list and the author's both permit it, the merged list
doesn't, and the merged list still has the rule that decided it in at least one of those two. The reply
has the policy's disputed addresses of every kind.

If each side removed the rule that the other relied on, the loss is reported or held like any other. A
new deny protects only what it took away, and a new allow may land behind another edit's deny. The check
compares one policy's lists, so a block can still be undone by editing another policy, such as one that's
included ahead of the deny.

**Because of `taken_back`,** a resent edit can't bring back an allow that another team has removed, or
remove a deny that they've restored. The reply's `rule` is the first such addition in the author's list,
or else the first such removal in the base. Reorderings aren't covered, so without its key, a resent edit
can repeat a move that has been reversed.

### What the author does next

A refused edit is neither saved nor held, and no override lifts the refusal. Read the policy again, make
the change to its current rules, and send a new edit with the new `revision`. An edit of the current
revisions has nothing to be merged with, so only step 3 can refuse it, and the remedy for that is to
change the includes. To try an edit first, send it to `POST /previews`, which gives the same refusals.

## Held edits

An edit that isn't refused is held if it would push a domain over its lookup limit or further over, or
cut off a protected sender. It changes nothing until an administrator approves it. Its author or an
administrator can reject it instead. An author who has 100 held edits gets 409 `too_many_held` for another.

A held edit's report and its approval both merge it afresh with the policies as they are now, so either
can get any of the refusals above. An approval gets 409, and changes nothing, for the first of these:

1. `not_held` means that the edit has already been accepted or rejected.
2. `author_lost_access` means that its author may no longer edit all of its policies.
3. The merge is now refused. The edit stays held, and its author has to send a new one.
4. `over_limit` means that it would still push a domain over its limit. No override lifts that, so raise
   the limit or shorten a policy first.
5. `needs_override` means that it would cut off a protected sender, and the approval had no `override`.
   Send one, with the report's `version` and a `reason`.
6. `stale_override` means that it would cut one off, and the override's `version` isn't the current one.
   Any saved change to any policy or domain makes a new version, so read the report again.

The last three replies have the current `report`. An override covers every sender in its version's report.

## Records and lookups

A domain's own records come first, and then those of each policy that it reaches, by the policy's own
name. Publish each as a TXT record at its `name`. Its `strings` are its text, cut after every 255 bytes.

Every rule is written, in order, and a range becomes the fewest networks that cover it exactly. There's
a closing `-all` unless the last rule is an `all`. A record's name and text together have at most 450
bytes. What doesn't fit goes on in `_part2.NAME`, `_part3.NAME` and so on, each reached by a
`redirect=` from the one before.

Each include and each redirect costs one lookup, each time that the expansion reaches it. So adding
allows can take a domain over its limit. That edit is held, and no override lifts it. If new records
cost more than new includes do, its chain has the `cause` `records_added`.

The route gives 409 in place of records that a receiver couldn't use:

- `over_limit`, with `lookups` and `lookup_limit`, if the domain is over its limit. Only a domain that
  was saved before redirects were counted can be. It holds just the edits that raise its count, so
  shorten its policies or raise its limit.
- Otherwise `bad_name`, with the first such `policy`, if one that it would list has a published name of
  over 100 bytes or with no dot; has a last label that's all digits, has an underscore, or begins or ends
  with a hyphen; or needs a `_part` name that any policy is published under. Such names are legal as
  policies' own, and the remedy is a DNS name.

A domain whose limit is over 10 gets its records even if it needs more than 10 lookups. But receivers that
follow RFC 7208 give up after 10, whatever its limit is.

### DNS names

A policy with a short name, such as `relays`, can be published under another:

    api $root PUT /policies/relays '{"teams":["ops"]}'
    api $root PUT /policies/relays/dns_name '{"dns_name":"mta.example.com"}'

A policy's *published name* is its DNS name, or else its own. Records use it in their names, `_part`
names, redirects and includes. Rules, routes, chains and errors still go by the policy's own name.

It's a setting, like `teams`: changing it makes a new revision, and changing anything else keeps it.
`PUT` and `DELETE` both reply with the policy. A refused request changes nothing. After 403, it gets the
first of these:

- 400 for a DNS name that isn't spelled as policies' names are, or whose spelling would get `bad_name`.
- 404 for an unknown policy, or for removing a DNS name that isn't there.
- 409 `is_domain` for a domain. Publishing a policy that has a DNS name gets 409 `has_dns_name`.
- 409 `name_taken` for another policy's own name or DNS name. So does adding a policy whose name is
  another's DNS name.
- 409 `over_limit`, with the `domains` that it would push over their lookup limits or further over. A
  longer name leaves less room in the policy's records and in those that include it, so it can cost a
  redirect. That goes for removing a short DNS name too. Raise those limits or shorten a policy first.

## Speed and memory

With every limit reached, an edit that touches all of 1,991 domains takes about half a second, and other
writes wait for it. It can take a few seconds if an older build saved domains that are far over their
limits. An edit of an old revision also reads each later one, at about 15 ms for 1,000 revisions of a
full policy.

Team members are trusted, so there's no quota of edits. Every edit stays in memory for good, even a
rejected one, and so does every revision of a policy. A limit of 512 MB holds about 1,500 of the largest
edits. The limit is `STET_MEMORY`, or else the container's or the machine's memory.

Once three quarters of it is in use, a write that adds data gets 507 and saves nothing, and the log
warns that memory is nearly full. Even an administrator's edit can be refused. Nothing that was saved is
lost, and reads, previews, signing in and removing someone from a team still work, though a large
preview or report can get 503.

Nothing deletes edits, so a restart alone doesn't help. The operator restarts the server on the same
`DATA` with a higher limit, as in `STET_MEMORY=2G`, on a larger machine if need be. Authors then send
the refused edits again. If a runaway client filled it, remove that member from their teams first.

## What's proved

`stet prove` checks the claims in the code, which hold for every input.

**Saving policies.** One function can write them, and these are proved of it.
- The stored policies never include each other in a loop.
- A change isn't saved if it pushes a domain over its lookup limit or further over, or sets a new limit
  that's too low. Nor is it if a protected address loses permission, unless an administrator's override
  names the current version. That function saves any other change, as a new version.
- No change alters both rules and settings, so an edit can't raise the limit or drop the protection
  that it's judged by.
- Setting or removing a DNS name changes no policy's rules, and no address's result.

**Edits.** These are proved of the functions that apply and preview one.
- Each policy is merged from its rules at the revision that the author named. It gets every rule that
  either side added or both kept, and no other. No other policy changes, and no team, limit,
  protected sender or DNS name.
- That merge is saved whole or not at all, and it's the one that a preview of the same version shows.
- Any two rules that it keeps are in the order that the three conditions above require. So a deny that's
  ahead of an allow or include on one side stays ahead, unless the other side has it behind.
- A merge finds a clash only in a policy where no list of its rules meets those conditions.
- A merge that has a disputed address, as defined above, is refused. That check refuses no other merge,
  and gives the first such policy with exactly its disputed addresses.
- If an author removes no rule, an address that their base permits and their list shuts out is shut
  out of the merged policy. A deny of an address that the base didn't permit has no such promise.
- If one side changed an address's result by reordering, a merge never takes that back by dropping the
  rule that decided it. That check refuses no other merge.
- An edit that repeats an addition or removal that has since been reversed is refused. No other edit
  gets `taken_back`, which names the first such policy and rule.
- An edit of the current revisions gets just its author's lists, and never a conflict, `undoes_change`
  or `taken_back`. The check for loops, unknown policies and the cap of 30 lookups passes any policies
  that have none of those faults, and a loop that it shows is really there.

**Reports.** These are proved up to where a report is written as JSON.
- A domain's expanded ranges are exactly the addresses that its rules permit, read one by one.
- Each domain on a page has exactly the addresses that it gains and loses, its lookups and limit, and
  exactly what each of its protected senders loses.
- Every page names exactly the domains that the edit pushes over their limit or further over, or where
  it cuts off a sender. From its start up to its `next`, it leaves out no domain whose results or
  lookups change, and `next` moves on. Only its last domain can take it to 20,000 ranges and links.
- A chain leads by includes from the domain to a policy that the edit changes.
- A sender's chain ends at that policy's first deny of a lost address, if that's now ahead of the rule
  that permitted it. If the permitting rule was removed, the chain ends at that rule instead, unless
  the deny is new and a later rule would permit the address.
- A limit's chain ends at an include that was added, unless that policy's redirects rose by more than
  the net cost of its added and removed includes. Then it ends at an added rule whose terms are
  longest, or at the last rule if none was added.
- A preview's `version`, or a held edit's report's, is that of the policies that it starts from.

**Records.** These are proved up to where a term, such as `ip4:192.0.2.0/24` or `-all`, is written as text.
- Read in order, a policy's terms pass exactly the addresses that it permits, and fail all others. That
  takes an include to pass what its policy permits, and a network to have the addresses that were
  worked out for it. That those are the addresses in its spelling is only tested.
- If each policy is found at its published name, and each include is written with that name, every
  address has the same result as it does by the policies' own names.
- A policy's records have all its terms, in order. The first has its published name, and each but the
  last redirects to the next.
- A domain's records have all those of each policy that was gathered for it. The lookups shown with
  them count every include and redirect that the expansion reaches, and are within its limit. Edits
  and reports go by the same count.
- That no record has over 450 bytes is checked on every call.

**Every route.** These are proved of each route, including any that's added later. All but the last are
checked on every write too.
- Only a policy's teams and the administrators change it. Only an administrator changes a team, adds
  a policy or changes its settings. No policy or domain is deleted.
- No policy's DNS name is another's own name or DNS name, so no two are published under one name. That
  a domain has no DNS name is checked whenever a policy is made or changed.
- Rules change only along with an edit that's accepted as that version, and an edit is accepted only
  as a version that's saved with it.
- A stored edit never changes, except to be closed once, by an administrator or by its author
  withdrawing it.
- A policy's latest revision is the policy as it is, and its earlier ones never change. Looking up a
  past version gives the policies as they were then. That holds from an empty store, and nothing
  checks the rows that an older build saved.

The proofs trust the store to keep its rows, and sign-in to say who is calling and in what role. They
share a few short lookups with the code: a policy's rules, its domain, its includes' count, its DNS and
published names, its rules with those names in them, and whether a range has an address. They take a
policy's number of redirects, and a term's length, from the code that writes the records. Most say
nothing of a call that panics, which fails its request and saves nothing.

## What's only tested

`stet test --scripts` runs the tests, which try only some inputs. No proof covers the following.

- What a route passes to those functions, and what it stores and sends: that an edit is stored as
  it was sent, the version in an override and in the reply to an edit or an approval, which versions
  an accepted edit's report compares, and that changing one setting keeps the others.
- The order of merged rules where the three conditions leave a choice, that a clash is sent as
  `moves_clash`, and when else an edit of an older revision is a conflict.
- Which refusal comes first, if an edit has several.
- That a chain is found at all, that it's for the lowest lost address or the largest increase, that
  it ends in the first policy on its way that has such a deny, and which rule it takes on a tie.
- That a report lists the domains that reach a changed policy and keep their results, and no others.
- Gathering the policies that a domain reaches, for `GET /domains/:name`, its `check`, its `records`
  and setting its limit.
- The records' text and order, that a range's networks are the fewest, where one record ends and the
  next begins, and which domains are refused their records.
- That a domain gets no extra records, and that no `_part` record has another policy's published name.
- Which DNS names are refused and why, and that the one that's saved is the one that was sent.
- That a held edit can't outlast its author's right to make it, and that someone in no team learns
  nothing about policies or edits, even from a refusal.
- Which names can join.
- Reading and printing addresses, and recovery from crashes.

The tests include a model that tries one address at a time, models of holds, overrides and names that
are run against the whole server, a receiver that follows RFC 7208 through the records' text, data that
an older build saved, simultaneous requests and simulated disk faults.
