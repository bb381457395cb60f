# Calling Rate Sheet Notices

This is an HTTP service with which a telecom operator publishes its wholesale phone rates, and warns its customers before a price goes up. A call is priced by the longest listed prefix of the number, so adding or removing a prefix can raise a price that no row shows. The service uncovers those increases, and holds every increase back until each customer's notice period has ended. Decreases apply at once.

It deals in four things:
- A **sheet** is a price list, in which each row has a dialing prefix and its rate for a minute. An analyst prepares it as a *draft*, whose *review* shows every price that it would change. A manager then publishes it, and it gets the next *version*.
- A **notice** tells one customer of one published sheet. It has the edits from the previous sheet, the prices that change, and the day on which each of them does. A customer's *notice period* is how many days of warning they get before an increase.
- A **deck** is the price list that one customer really pays on one day. While an increase is pending, that's a mix of several sheets.
- A **schedule** lists the days on which a customer's deck changes, with a *step* of edits for each. A customer loads their deck and their schedule into the switch that prices their calls.

The main promises are proved, and "How sure it is" says just which. NOTES.md has the rules that must always hold, and the finer ones that this page leaves out.

## Trying it
Run these commands in one bash session, from the project's top folder. They need python3, and curl 7.82 or later. The replies are from a run on January 8, 2027, with line breaks added, and without the lines that the server logs.

First build the server, start it on an empty folder, and wait until it's ready:

```bash
stet build
MANAGER=$(python3 -c 'import secrets; print(secrets.token_hex(16))')
DATA=$(mktemp -d) MANAGER_TOKENS=mia:$MANAGER tmp/main &
SERVER=$!
curl -sf --retry 30 --retry-delay 1 --retry-connrefused -o /dev/null 127.0.0.1:8080/healthz
```

`MANAGER_TOKENS` lists the managers, as `name:token` pairs with commas between them. `HOST`, `PORT` and `DATA` default to 127.0.0.1, 8080 and the folder data/.

The manager adds the customer acme, on 7 days' notice, and issues keys to acme and to the analyst ann:

```bash
call() { curl -s "127.0.0.1:8080$2" -H "Authorization: Bearer $1" "${@:3}"; echo; }
field() { python3 -c "import json, sys; print(json.load(sys.stdin)['$1'])"; }

call $MANAGER /customers --json '{"name": "acme", "notice_days": 7}'
ACME=$(call $MANAGER /keys --json '{"role": "customer", "name": "acme"}' | field key)
ANN=$(call $MANAGER /keys --json '{"role": "analyst", "name": "ann"}' | field key)
```
```text
{"name":"acme","notice_days":7,"earliest_increase_on":"2027-01-16"}
```

Ann drafts the first sheet. Each edit gives a draft a new `revision`, and the manager names the one to publish:

```bash
DRAFT=/drafts/$(call $ANN /drafts --json '{"title": "First rates"}' | field id)
RATES='{"rates": [{"prefix": "44", "rate": 0.05}, {"prefix": "447", "rate": 0.01}]}'
call $ANN $DRAFT/rates -X PUT --json "$RATES" | field revision
call $MANAGER $DRAFT/publish --json '{"revision": 2}'
```
```text
2
{"version":1,"title":"First rates","author":"analyst:ann","published_by":"mia",
 "published_on":"2027-01-08","increases_on":null,"prefixes":2}
```

Her next draft only removes the cheap prefix 447. Its numbers fall back to the dearer 44, so the review shows a hidden increase:

```bash
DRAFT=/drafts/$(call $ANN /drafts --json '{"title": "Tidying up"}' | field id)
call $ANN $DRAFT/edits --json '{"remove": ["447"]}' > /dev/null
call $ANN $DRAFT/review
```
```text
{"base_version":1,"revision":2,
 "summary":{"increases":1,"hidden_increases":1,"decreases":0,"withdrawn":0,
            "new_destinations":0,"redundant_prefixes":0},
 "edits":{"set":[],"remove":["447"]},
 "changes":[{"prefix":"447","except":[],"old_rate":0.010000,"new_rate":0.050000,
             "kind":"increase","cause":"prefix_removed","hidden":true}]}
```

The manager publishes it, and acme's notice says when the increase comes:

```bash
call $MANAGER $DRAFT/publish --json '{"revision": 2}' > /dev/null
call $ACME /customers/acme/notices/2
```
```text
{"version":2,"issued_on":"2027-01-08","increases_on":"2027-01-16","previous_version":1,
 "edits":{"set":[],"remove":["447"]},
 "changes":[{"prefix":"447","except":[],"old_rate":0.010000,"new_rate":0.050000,
             "kind":"increase","cause":"prefix_removed","hidden":true,"effective_on":"2027-01-16"}]}
```

Until then acme pays the old rate, so their deck still lists 447, and their schedule removes it on that day:

```bash
call $ACME '/customers/acme/rate?number=447700900123'
call $ACME '/customers/acme/rate?number=447700900123&date=2099-01-01'
call $ACME /customers/acme/deck
call $ACME '/customers/acme/schedule?format=csv'
```
```text
{"number":"447700900123","date":"2027-01-08","rate":0.010000}
{"number":"447700900123","date":"2099-01-01","rate":0.050000}
{"date":"2027-01-08","version":2,
 "rates":[{"prefix":"44","rate":0.050000},{"prefix":"447","rate":0.010000}]}
effective_on,action,prefix,rate
2027-01-08,set,44,0.050000
2027-01-08,set,447,0.010000
2027-01-16,remove,447,
```

A manager can also name a later date for a sheet's increases. This raises 44 in 60 days, once Ann has previewed that day's step in acme's schedule:

```bash
ON=$(python3 -c 'from datetime import *; print(datetime.now(timezone.utc).date() + timedelta(60))')
DRAFT=/drafts/$(call $ANN /drafts --json '{"title": "Spring rates"}' | field id)
call $ANN $DRAFT/edits --json '{"set": [{"prefix": "44", "rate": 0.06}]}' > /dev/null
call $ANN "$DRAFT/preview?customer=acme&since=$ON&increases_on=$ON"
call $MANAGER $DRAFT/publish --json '{"revision": 2, "increases_on": "'$ON'"}' | field increases_on
```
```text
{"revision":2,"version":3,
 "steps":[{"date":"2027-03-09","edits":{"set":[{"prefix":"44","rate":0.060000}],"remove":[]},
           "changes":[{"prefix":"44","except":[],"old_rate":0.050000,"new_rate":0.060000,
                       "kind":"increase","cause":"repriced","hidden":false}]}]}
2027-03-09
```

When you've finished, stop the server:

```bash
kill $SERVER
```

## Routes
Every route but `GET /healthz` needs a bearer token. A manager can do all that an analyst can, and both can read all that any customer can.

| Who | Route | What it does |
|-|-|-|
| Manager | `POST /customers` | Adds a customer, from `name` and `notice_days` |
| | `PATCH /customers/:customer` | Changes their `notice_days` |
| | `POST /keys` | Issues a key to the `name` in the `role` "analyst" or "customer". It's shown only once |
| | `GET /keys`, `DELETE /keys/:id` | Lists keys, and revokes one |
| | `POST /drafts/:id/publish` | Publishes the draft, if it's still at the `revision` that was reviewed. `increases_on` is optional |
| Analyst | `POST /drafts` | Starts a draft with a `title`, as a copy of the latest sheet |
| | `GET /drafts`, `GET /drafts/:id`, `DELETE /drafts/:id` | Lists drafts, shows one, and discards one |
| | `GET /drafts/:id/rates`, `PUT /drafts/:id/rates` | Reads or replaces all of its `rates` |
| | `POST /drafts/:id/edits` | Applies edits: rows to `set`, and prefixes to `remove` |
| | `POST /drafts/:id/prune` | Removes its redundant prefixes |
| | `GET /drafts/:id/review` | Shows its `edits`, the `changes` of price that they cause, and a `summary` |
| | `GET /drafts/:id/preview?customer=…&since=…&until=…&increases_on=…` | Gives its `revision`, and the `version` and `steps` of that customer's schedule if it were published now, with that `increases_on` or none |
| | `GET /sheets`, `GET /sheets/:version` | Lists the published sheets, and shows one's rates |
| | `GET /customers` | Lists the customers |
| Customer | `GET /customers/:customer` | Shows their `notice_days`, and the `earliest_increase_on` for a sheet that's published today |
| | `GET /customers/:customer/notices` | Lists their notices, one for each published sheet |
| | `GET /customers/:customer/notices/:version` | Shows the `edits` from `previous_version`, and the dated `changes` |
| | `GET /customers/:customer/notices/:version/sheet` | Shows the sheet that those edits lead to |
| | `GET /customers/:customer/rate?number=…&date=…` | Gives the `rate`, or null if there's none. `date` defaults to today |
| | `GET /customers/:customer/deck?date=…` | Gives the `date`, the `version` and all the `rates` that they pay then. `date` defaults to today |
| | `GET /customers/:customer/schedule?since=…&until=…` | Gives the `version`, and the `steps` by which their deck changes. Both dates are included. `since` defaults to today, and `until` to no end |

A route takes just the query parameters that are shown here, and the `from`, `limit` or `format` that are described below. Only `/healthz` ignores any others.

A list has `items` and `next`. Pass `next` as `?from=` to get the following page. A page has 50 items unless you give a `limit`.

### Reading a change
A review, a notice and a step each have `changes`. Each of those is about the numbers that start with its `prefix` and with none of the longer prefixes in its `except`. Its `kind` is `increase`, `decrease`, `withdrawn` or `new_destination`, where the last two mean that the numbers lose their rate or gain one. Its `cause` is `repriced`, `prefix_added` or `prefix_removed`, and an increase is `hidden` unless it was repriced. Only a notice's changes have `effective_on`.

### Naming the day on which increases begin
To name a date, publish with `increases_on`. Null is the same as leaving it out.
- The sheet's increases and withdrawals wait for that date. Its decreases and new destinations apply at once.
- A customer whose notice period ends later keeps that period, and their notice has the later date.
- Later sheets' increases wait for it too, even if they name an earlier date, and `earliest_increase_on` shows this.
- It doesn't affect a customer who's added afterwards.
- The reply and `GET /sheets` have `increases_on`, which is the date that was named, or null.

### Decks and schedules
By longest prefix, a deck prices every number as the customer's lookup does. It may hold a row that no sheet has, and can be longer than a sheet may be. It lists no redundant prefix, which is one whose numbers would cost the same without it. Its `version` is that of their latest notice, whatever the date, or 0 if there's none.

A schedule has a step for each day whose deck differs from the day before's. A step has its `date`, and the `edits` and `changes` between those two decks.

A deck and a schedule take `format=json`, the default, or `format=csv`. CSV always has its header, its lines end in CR LF, and its rates have six decimal places. A deck's header is `prefix,rate`. A schedule's is `effective_on,action,prefix,rate`, where `action` is `set`, or `remove` with an empty rate.

### Keeping a switch in step
1. Fetch today's deck, and the schedule since the day after the deck's `date`. If their `version`s differ, a sheet was published in between, so fetch both again.
2. Load the deck. Apply each step's `edits` at 00:00 UTC on its `date`.
3. Check the `version` through the day. When it changes, drop the steps that you've queued, and start again from 1.

A sheet that's published later today can change today's deck and today's step, as well as later ones, and its decreases cover the whole day. So replace the whole deck, and don't apply today's new step on top of the old one. A step starts from yesterday's deck, so it doesn't undo an edit that you applied this morning, and it may be gone altogether. Only past days' decks and steps are final.

`schedule?since=9999-12-31` is a cheap way to get the `version`. CSV doesn't have it, so check that it's the same before and after you fetch the two files.

## Limits and refusals
A refusal is JSON, with a code in `error` and a `message`. If one field or parameter is at fault, `field` names it.

### Requests to correct
| Refusal | Why | What to do |
|-|-|-|
| 400 `bad_request` | A value is missing, malformed, or outside the limits in the next table. | Correct it. |
| 400 `unknown_parameter` or `unknown_name` | The route doesn't take that query parameter, or that field of the body. | Correct its spelling, or leave it out. |
| 400 `duplicate_prefix` | The rates or the edits give one prefix twice. | Send them all again, with it once. |
| 401 | The token is missing, wrong or revoked. | Ask a manager for a key. |
| 403 | The route isn't for your role. | Have someone in that role call it. |
| 404 | There's no such thing, or it's another customer's. | Check the path. |
| 409 `taken` | A customer already has that name. | Choose another. |
| 409 `unknown_customer` | The key is for a customer who doesn't exist. | Add the customer first. |
| 409 `unknown_prefix` | The edits remove a prefix that the draft doesn't list. | Correct it, and send them all again. |
| 409 `too_many_prefixes` | A sheet can list 250,000 prefixes. | Prune the draft, or list fewer. |
| 409 `conflict` | There are 100 drafts or 10,000 customers already. | Discard a draft. Nothing makes room for more customers. |
| 413 `too_large` | A body can have 32 MB when it starts, edits or publishes a draft, and otherwise 64 KB. | Send less, as in several sets of edits. |

| Value | Limit |
|-|-|
| A prefix or a number | 1 to 15 digits in international form, with no "+" and no leading 0 |
| A `rate` | 0 to 1,000,000, with at most 6 decimal places. More are refused, and not rounded |
| A `name` | 1 to 64 lower-case letters, digits, hyphens or underscores |
| A `title` | 1 to 200 characters |
| `notice_days` | 0 to 3,650 |
| `increases_on` | 1 to 120 days after today |
| A page's `limit` | 1 to 200 |

### Drafts that can't be published
Each of these is a 409. A preview gets the last three where publishing would.

| Code | Why | What to do |
|-|-|-|
| `draft_changed` | The draft isn't at the `revision` that you named. | Review it again. |
| `stale_draft` | It was begun before the latest sheet, and would undo that sheet. | Send its review's `edits` to a new draft. |
| `no_edits` | It's the same as the latest sheet. | Edit it, or discard it. |
| `clock_behind` | The server's date is earlier than that of a saved change, even of a draft. Changes to customers get this too. | Correct the clock. If it had run ahead, wait for that date to come, since nothing overrides this. |

### When the server is busy
**Callers should retry a read that gets 503,** after the seconds in any `retry-after` header, as `curl --retry 100` does.

| Code | Why |
|-|-|
| `unavailable` | Too many large replies are still being sent. |
| `busy` | The request waited 100 seconds for its turn. Notices, reviews, sheets, decks, schedules and previews are built four at a time. Lookups and writes don't wait for these. |
| `busy` | The read waited 25 seconds for a change that was being saved as UTC midnight passed. Such a change keeps the day on which it began, and every read waits for it, so that nobody is told of a yesterday that then changes. |

Expect `unavailable` just after a large sheet is published. The largest notice is 100 MB of JSON, and takes about 2 seconds to build. When thirty customers asked a server with 2 GB for it together, and each read at 100 Mbit/s, 25 of them first got that refusal with `retry-after: 1`. By retrying, they all had it in 51 seconds.

### Schedules that are too large
A schedule gets 409 `schedule_too_large` past these limits, and a preview is refused as its schedule in JSON would be. A row that's set or removed counts as edited.

| What's limited | To | In | What to do |
|-|-|-|-|
| The rows that several steps edit in all | 250,000 | JSON and CSV | Ask for fewer days |
| The rows that a single step edits | 1,000,000 | JSON and CSV | Load that day's deck, and ask for the schedule from the next day |
| The prefixes in all the steps' `except` lists | 8,500,000 | JSON | Ask for fewer days, or for CSV |

So a prefix above 249,999 others can change in 34 steps of one JSON schedule.

A request may use 1 GB, and no limit above counts the sheets that have to be read. So a deck, a schedule or a preview can still get 507 `over_memory` if the sheets that are in force or pending on its days list more than about 4 million different prefixes between them. Ask for fewer days, or for a date when those sheets' notice periods have ended. A reply that's near a limit also needs about 600 MB that the data and other requests aren't using. Without that, it gets 503 or 507, so ask again or for fewer days.

After 30 daily sheets of 250,000 prefixes, with 1% of the rows changed in each, a deck, a schedule or a preview takes 1 to 5 seconds for a customer on 30 days' notice. That grows with the number of sheets that are pending on the days asked for. If one prefix above all the others changes daily too, that month's schedule is 170 MB of JSON, and takes 6 seconds and about 700 MB of the 1 GB that a request may use. With 120 such sheets all waiting for one named date, these routes take 3 to 6 seconds.

### When the server is full
A request that would grow the stored data past its limit gets 507 `storage_full`, and changes nothing. **Discard the drafts that you don't need, or restart the server with more memory.** A write also gets 507 if the disk is full, so free some of that.

Every published sheet stays in memory for good. The stored data may take **two thirds of the memory, less 256 MB**, which leaves room for a lone caller to get the largest notice, or a deck of 250,000 rows. The memory is `STET_MEMORY`, or else the container's or the machine's. Below about 400 MB, the limit is a 32nd of it.

| Each | Counts as |
|-|-|
| Sheet or draft, even an unedited one | 2 KB, and 40 bytes a prefix once their number is rounded up to a power of two. That's 10 MB for the largest |
| Notice, of which a sheet has one for each customer | 80 bytes |
| Customer or key | 2 KB |

So `STET_MEMORY=2G` holds 110 of the largest sheets and drafts together, and `4G` holds 247. With 10,000 customers, `2G` holds 101. Publishing the largest sheet daily would store about 4 GB a year, and so need 6 GB more memory each year.

Data that's already over the limit still opens, and whatever doesn't grow it still works, such as discarding a draft or revoking a key. Its notices may get 503 until there's more memory. A preview doesn't say whether there's room to publish.

## How sure it is
What's proved holds for every input, and `stet prove --thorough` checks it. What's only tested is known just for the cases that `stet test --thorough --scripts` tries.

### Proved
Here a notice's period runs to its `increases_on`, so it includes any wait for a named date. Having no rate counts as the highest price. So a withdrawal is a rise, but a number that has had no rate for a whole day can come back at any rate, with no wait.

**Prices** obey these rules after any run of requests, including ones that add customers or change their terms:
- A number is priced by the longest listed prefix that it starts with. What a customer pays, in the rules below, is what their lookup gives.
- Nothing that's done from today on raises a customer's price for a day before the `earliest_increase_on` that they're shown today. Nothing changes an earlier day's price.
- A customer pays no more than the latest sheet's prices from the day that they're told of it, so its decreases apply at once. They pay exactly its prices from the end of its notice period.
- If a number had a rate yesterday and has a higher one today, a notice whose period ends today gave it at least that rate. If it has lost its rate, such a notice withdrew it.
- A sheet that gives a number the same price as the one before, as a pruned sheet does, doesn't change what an existing customer pays for it on any day.
- After a change of notice period, a sheet waits for the new period, and for the old one to pass from the day of the change. It waits no longer, except for a named date.

**Named dates:**
- Each customer's notice has the named date, or their `earliest_increase_on` if that's later. From then on, their `earliest_increase_on` is never before the named date.
- Before the named date, a customer who had the previous sheet pays no more than if neither this sheet nor any later one had been published. Their notices of later sheets wait for it too.
- Naming a date delays no decrease: on no day does a number cost more than if the sheet had been published without one.

**Notices and reviews:**
- Each number whose price differs between the two sheets is covered by exactly one of the `changes`, going by its `prefix` and `except`, and no other number is. That change has the right rates, `kind`, `cause` and `hidden`.
- An increase or a withdrawal is `effective_on` the end of the notice period, and any other change on the day of issue.
- Once a notice is issued, a change's rates are ceilings. The customer pays at most `old_rate` before `effective_on`, and at most `new_rate` until the next notice's period ends.
- From `effective_on` they pay exactly `new_rate`, unless an earlier notice is still in its period or a later one has been issued. A number that's priced again after a withdrawal may also stay cheaper until this notice's period ends.
- The `edits` are exactly the rows that differ, and applying such edits to the previous sheet gives exactly the new one.
- Removing redundant prefixes changes no price, and leaves none that's redundant.

**Decks, schedules and previews:**
- A deck for any date prices every number exactly as that customer's lookup does, and lists no redundant prefix.
- A schedule that's given has one step, in date order, for each day that was asked for whose deck differs from the day before's, and for no other. What's proved above of a review's `edits` and `changes` is true of each step and its two decks.
- A CSV schedule is written from just the rows in which each of those days' decks differs from the day before's.
- Applying those steps in order, to the deck for the day before `since`, reproduces each day's deck exactly.
- A preview is exactly the schedule that publishing that draft at that moment, with the same named date or none, gives the customer. A draft's preview is refused just when publishing it, or that schedule as JSON, would be, unless that's because the server is full.

**Stored data** obeys these rules whichever route changes it. They're checked on every write too:
- A published sheet is the draft at the revision that's recorded as approved, and that draft began as the latest sheet. Every edit gives a draft a new revision.
- Published sheets and notices never change, and a customer is never removed.
- Every customer has notice of the latest sheet, with their whole notice period. It waits for the sheet's named date, unless they were added afterwards. A notice is dated the day that it's saved, and a customer's notices begin and end in order.

**Publishing:** a review shows the draft's own revision and base. That revision is published unless the draft is gone, changed, stale or unedited, the named date isn't 1 to 120 days ahead, or the clock is behind. The date that's saved and replied with is the one that was named. The store may still refuse to save it, as when the server or its disk is full.

**Parameters:** no route but `/healthz` succeeds or saves anything until it has checked its query for names that it doesn't take. That the check refuses the right names is only tested, for every route.

**Privacy:** the routes about a customer admit only that customer and staff. What they reply or refuse doesn't depend on a draft, a key, or another customer's terms or notices. Less is proved of the list of notices: it holds only the customer's own. That it leaves none out, and that other customers' notices don't affect its paging, is only tested.

### Where the proofs stop
- They're about the functions that the routes call. A customer's reads, previews and publishing are also proved to use the customer, number, dates, version, draft and revision that were asked for.
- The rest of each route is only tested: signing in, reading the request and the clock, using today for a date that's left out, saving the `notice_days` that a manager sent, and writing JSON or CSV.
- While an increase is pending, the rules above limit how much a customer pays, but not how little. That they pay just the lowest of the rates involved is only tested, since the proofs and the code share the function that picks it.
- "Today" is the server's date. A clock that's set back is only noticed if it's before the last day on which anything was saved. Reads don't count. A sheet that's published while it goes unnoticed can change past prices and cut a notice period short.
- They take a change to happen in one instant. That reads wait for one that's being saved at midnight is only tested, with a disk that takes seconds or minutes.
- They start from an empty store, and take the store's own code on trust. Nothing checks the rows that were saved by an earlier release, or changed by hand.
- They say nothing of how long a reply takes, or of a call that panics or runs out of memory. "Limits and refusals" says what can run out.

### Checked as it runs
- Every write checks that only a manager publishes, issues keys or sets terms, only staff change a draft, the quotas hold, and the data doesn't grow past its limit.
- Every lookup checks that the store gives a customer's notices in order of version.

### Only tested
The tests that fill a server with 2 GB aren't part of the gate. `slow/run.sh` runs them.
- The staff's routes refuse a customer. A test also runs the server with and without another customer, their new terms or a draft, and compares all that a customer is sent.
- Uploading, editing and pruning save the sheet that was asked for, and a review's `summary` has the right counts.
- Thirty customers who ask for the largest notice together all get it at the first try from a server with 2 GB, if they read as fast as it sends. No test has slower readers, who have to retry.
- A server that has been filled with sheets, drafts, notices or keys still sends its largest notice, before and after a restart. The limit goes by an estimate, which leaves out the replies that are kept for a day for `idempotency-key`.
- A schedule is refused as too large just when it's past one of its limits. A full server with 2 GB gives the longest and the widest that the tests make within them.
- Rows, changes and CSV lines are in the order of their prefixes as text, and a step is the same as a review of its two decks in every detail.
- A deck, a schedule and a preview each take under 10 seconds with 30 of the largest sheets pending. That script can't move the clock, so it publishes them on one day, with their increases due on 30.
- A named date doesn't affect a customer who's added afterwards, and `GET /sheets` shows it.
- A sheet can be published with a named date to 10,000 customers.
- A crash or a race never leaves a sheet half published.
- Notices, lookups, decks and schedules agree with a plain model over HTTP, as customers join and change their terms, as sheets name dates, and after a power cut.
