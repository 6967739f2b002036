# Shared mail sender policy

An HTTP service where teams edit the policies that say which addresses may send mail for a domain.
A policy is an ordered list of allow ranges, deny ranges and includes of other policies. The first
rule that matches decides, as in SPF. The service merges each edit with those made meanwhile, and
reports what every affected domain gains and loses. It holds an edit that would pass a domain's
lookup limit or cut off a protected sender, and shows the chain of includes that's responsible.

## Running it

    stet build
    ADMIN_NAME=root ADMIN_PASSWORD='a long password' tmp/main

It listens on `HOST` and `PORT` (127.0.0.1:8080), and keeps its data in `DATA` (data/). In another
shell, set up a domain with a protected sender, and a team that looks after one of its policies:

    api() { curl -s -w '\n' -X "$2" "127.0.0.1:8080$3" -H "Authorization: Bearer $1" ${4:+--json "$4"}; }
    field() { sed "s/.*\"$1\":\"\([^\"]*\)\".*/\1/"; }
    root=$(curl -s 127.0.0.1:8080/login --json '{"name":"root","password":"a long password"}' | field token)
    ann=$(curl -s 127.0.0.1:8080/join --json '{"name":"ann","password":"another password"}' | field token)

    api $root PUT /teams/ops/members/ann
    api $root PUT /policies/example.com '{"teams":["ops"]}'
    api $root PUT /policies/relays '{"teams":["ops"]}'
    api $root PUT /domains/example.com '{"lookup_limit":10}'
    api $root PUT /domains/example.com/protected/billing '{"range":"192.0.2.8/30"}'

Ann's first edit is accepted. Her second would cut off billing, so it's held until it's overridden:

    api $ann POST /edits '{"changes":[
      {"policy":"example.com","base_revision":4,"rules":[{"include":"relays"},{"deny":"all"}]},
      {"policy":"relays","base_revision":2,"rules":[{"allow":"192.0.2.0/24"}]}]}'
    id=$(api $ann POST /edits '{"changes":[
      {"policy":"relays","base_revision":5,"rules":[{"allow":"192.0.2.128/25"}]}]}' | field id)
    api $root GET /edits/$id/report
    api $root POST /edits/$id/approve '{"override":{"version":5,"reason":"billing has moved"}}'

That report is:

    {"version":5,"over_limit":[],"cut_off":["example.com"],"domains":[
      {"name":"example.com","gained":[],"lost":["192.0.2.0/25"],
       "lookups_before":1,"lookups_after":1,"lookup_limit":10,
       "cut_off":[{"sender":"billing","lost":["192.0.2.8/30"],"first_lost":"192.0.2.8",
         "chain":[{"policy":"example.com","rule":{"include":"relays"}},
                  {"policy":"relays","rule":{"allow":"192.0.2.0/24"}}],
         "cause":"rule_removed"}]}]}

## Routes

| Route | Who | What it does |
|-|-|-|
| `POST /join`, `/login`, `/logout` | anyone | Accounts. A new one can do nothing until it's in a team |
| `PUT`, `DELETE /teams/:team/members/:member` | administrator | Adds someone to a team, or removes them |
| `PUT /policies/:name` | administrator | Adds an empty policy, or sets the `teams` that may edit it |
| `PUT /domains/:name` | administrator | Publishes that policy as a domain, or sets its `lookup_limit` (10) |
| `PUT`, `DELETE /domains/:name/protected/:sender` | administrator | Protects a `range`, or stops |
| `GET /teams`, `/policies`, `/edits?status=` | any team | Lists them |
| `GET /policies/:name?revision=` | any team | Its rules, and the `revision` to base an edit on |
| `GET /domains/:name` | any team | Every range that it permits, its lookups and its protected senders |
| `GET /domains/:name/check?address=` | any team | Whether it permits an address, and by which chain |
| `POST /edits` | the policies' teams | 201 if it's accepted, 202 if it's held, and 409 for a loop or a conflict |
| `POST /previews` | any team | The report for the same body, with nothing saved |
| `GET /edits/:id`, `/edits/:id/report` | any team | The edit, and what it did or would do now |
| `POST /edits/:id/approve` | administrator | Judges a held edit again. Send `{}`, or an `override` |
| `POST /edits/:id/reject` | administrator or author | Closes a held edit |

An administrator may also do whatever a team may. Lists and reports come in pages: pass a page's
`next` as `?from=`. A range is `all`, an IPv4 or IPv6 address, a CIDR network, or `FIRST-LAST`.
NOTES.md has the finer rules and the limits. With every limit reached, an edit that touches all of
1,970 domains takes a little over a second, and other writes wait for it.

## When a merge would undo a change

A merge can keep both sides' rules and still defeat one of them, as when one edit adds a deny and
another moves an allow above it. So the service compares four lists for each policy in an edit: the
base, the current one, the author's and the merged one. In all four, an include stands for what that
policy would permit after the edit. An address is disputed if the merged list permits it and either:

- the current list doesn't, and the author didn't grant it. To grant it, the author's list must
  permit it and the base must not; or
- the base permits it, and the author's list shuts it out by a deny that isn't in the base.

Such an edit gets 409, whether or not a domain reaches the policy, and nothing is saved or held. The
reply names the first such policy in the edit, with all of its disputed addresses:

    {"error":"undoes_change","message":"…","policy":"relays","disputed":["192.0.2.7"]}

A loop or any other conflict is reported first. A preview, and a held edit's report and approval, get
the same 409. No override lifts it, and that edit stays held. An edit that's based on the current
revision is never refused for this, so read the policy again and send a new one.

This compares one policy's lists, so a block can still be undone by editing another policy, such as
one that's included ahead of the deny.

## What's proved

- The stored policies never include each other in a loop.
- A change is saved exactly when it leaves every domain within its lookup limit, and either no
  protected address loses permission or an administrator's override names the current version. That
  is proved of the one function that can write policies, for the policies that it's asked to save.
- A domain's expanded ranges are exactly the addresses that its rules permit, read one by one.
- The gains and losses worked out for a domain are exactly the addresses whose result differs between
  the two sets of policies, and a domain that's passed over as unaffected has none.
- The step that combines two lists of rules keeps every rule that either side added or both kept, and
  no other.
- Every merge is checked for disputed addresses, and one that has any is refused. That check refuses
  no other merge, and gives the first such policy with exactly its disputed addresses.

The proofs trust the store to keep its rows.

## What's only tested or checked at run time

Who may change teams, policies and edits is checked on every write, and so is that an edit is closed
only once.

These are only tested: reading and printing addresses, finding an edit's base, the order of merged
rules and when that's a conflict, that an edit of the current revision has no disputed address, the
chains, each sender's share of a loss, putting a report into pages, finding the policies that an old
edit's report compares, who may read, and recovery from crashes. The tests include a model that tries
one address at a time, simultaneous requests and simulated disk faults.
