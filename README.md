# Calling Rate Sheet Notices

An HTTP service that publishes wholesale phone rates by dialing prefix. The longest listed prefix prices a call, so adding or removing a prefix can raise a price that no row shows. Analysts draft a sheet, and its review uncovers those increases. When a manager publishes it, decreases apply at once, and increases after each customer's notice period, or on a later date that the manager names. Customers fetch their own notices, look up a number's rate on any date, and load the deck of rates that they really pay into their switches.

NOTES.md has the rules that must always hold, and those that SPEC.md leaves open.

## Running it

    stet build
    export MANAGER=$(openssl rand -hex 16)
    MANAGER_TOKENS=mia:$MANAGER tmp/main &

`MANAGER_TOKENS` lists the managers, as `name:token` pairs with commas between them. `HOST`, `PORT` and `DATA` default to 127.0.0.1, 8080 and the folder data/.

This publishes a sheet, and then one without its cheap prefix 447:

    call() { curl -s "127.0.0.1:8080$2" -H "Authorization: Bearer $1" "${@:3}"; echo; }
    field() { python3 -c "import json, sys; print(json.load(sys.stdin)['$1'])"; }

    call $MANAGER /customers --json '{"name": "acme", "notice_days": 7}'
    ACME=$(call $MANAGER /keys --json '{"role": "customer", "name": "acme"}' | field key)
    ANN=$(call $MANAGER /keys --json '{"role": "analyst", "name": "ann"}' | field key)

    DRAFT=/drafts/$(call $ANN /drafts --json '{"title": "First rates"}' | field id)
    call $ANN $DRAFT/rates -X PUT --json '{"rates": [{"prefix": "44", "rate": 0.05}, {"prefix": "447", "rate": 0.01}]}'
    call $MANAGER $DRAFT/publish --json '{"revision": 2}'

    DRAFT=/drafts/$(call $ANN /drafts --json '{"title": "Tidying up"}' | field id)
    call $ANN $DRAFT/edits --json '{"remove": ["447"]}'
    call $ANN $DRAFT/review                                                # one hidden increase
    call $MANAGER $DRAFT/publish --json '{"revision": 2}'

    call $ACME /customers/acme/notices/2
    call $ACME '/customers/acme/rate?number=447700900123'                  # still 0.01
    call $ACME '/customers/acme/rate?number=447700900123&date=2099-01-01'  # 0.05
    call $ACME '/customers/acme/deck?format=csv'                           # still lists 447
    call $ACME '/customers/acme/schedule?format=csv'                       # removes it in 8 days

### Naming the day on which increases begin
Give `increases_on`, a date that's 1 to 120 days after today. Any other gets 400, and null is the same as leaving it out. This raises 44 on the first of the month after next:

    ON=$(date -u -d "$(date -u +%Y-%m-01) +2 months" +%F)
    DRAFT=/drafts/$(call $ANN /drafts --json '{"title": "A round date"}' | field id)
    call $ANN $DRAFT/edits --json '{"set": [{"prefix": "44", "rate": 0.06}]}'
    call $ANN "$DRAFT/preview?customer=acme&increases_on=$ON"
    call $MANAGER $DRAFT/publish --json '{"revision": 2, "increases_on": "'$ON'"}'

- The sheet's increases and withdrawals wait for that date. Its decreases and new destinations apply at once.
- A customer whose notice period ends later keeps that period, and their notice has the later date.
- Later sheets' increases wait for it too, even if they name an earlier date, and `earliest_increase_on` shows this.
- It doesn't affect a customer who's added afterwards.
- The reply and `GET /sheets` have `increases_on`, which is the date that was named, or null.

## Routes
Every route but `GET /healthz` needs a bearer token. A manager can do all that an analyst can, and both can read all that any customer can.

| Who | Route | What it does |
|-|-|-|
| Manager | `POST /customers` | Adds a customer, from `name` and `notice_days` |
| | `PATCH /customers/:customer` | Changes their `notice_days` |
| | `POST /keys` | Issues a key to the `name` in the `role` "analyst" or "customer". It's shown only once |
| | `GET /keys`, `DELETE /keys/:id` | Lists keys, and revokes one |
| | `POST /drafts/:id/publish` | Publishes the draft, if it's still at the `revision` that was reviewed. `increases_on` is optional |
| Analyst | `POST /drafts` | Starts a draft with a `title`, as a copy of the latest sheet |
| | `GET /drafts`, `GET /drafts/:id`, `DELETE /drafts/:id` | Lists drafts, shows one, and discards one |
| | `GET /drafts/:id/rates`, `PUT /drafts/:id/rates` | Reads or replaces all of its `rates` |
| | `POST /drafts/:id/edits` | Applies edits: rows to `set`, and prefixes to `remove` |
| | `POST /drafts/:id/prune` | Removes its redundant prefixes |
| | `GET /drafts/:id/review` | Shows its `edits`, the `changes` of price that they cause, and a `summary` |
| | `GET /drafts/:id/preview?customer=…&since=…&until=…&increases_on=…` | Gives its `revision`, and the `version` and `steps` of that customer's schedule if it were published now, with that `increases_on` or none |
| | `GET /sheets`, `GET /sheets/:version` | Lists the published sheets, and shows one's rates |
| | `GET /customers` | Lists the customers |
| Customer | `GET /customers/:customer` | Shows their `notice_days`, and the `earliest_increase_on` for a sheet that's published today |
| | `GET /customers/:customer/notices` | Lists their notices, one for each published sheet |
| | `GET /customers/:customer/notices/:version` | Shows the `edits` from `previous_version`, and the dated `changes` |
| | `GET /customers/:customer/notices/:version/sheet` | Shows the sheet that those edits lead to |
| | `GET /customers/:customer/rate?number=…&date=…` | Gives the `rate`, or null if there's none. `date` defaults to today |
| | `GET /customers/:customer/deck?date=…` | Gives the `date`, the `version` and all the `rates` that they pay then. `date` defaults to today |
| | `GET /customers/:customer/schedule?since=…&until=…` | Gives the `version`, and the `steps` by which their deck changes. Both dates are included. `since` defaults to today, and `until` to no end |

A route takes just the query parameters that are shown here, and the `from`, `limit` or `format` that are described below. Any other gets 400 with the code `unknown_parameter` and its name in `field`, and nothing is changed. Only `/healthz` ignores them.

A list has `items` and `next`. Pass `next` as `?from=` for the following page, with a `limit` of up to 200.

Each of the `changes` is about the numbers that start with `prefix` and with none of `except`:

    {"prefix": "447", "except": ["4479"], "old_rate": 0.01, "new_rate": 0.05, "kind": "increase",
     "cause": "prefix_removed", "hidden": true, "effective_on": "2027-03-18"}

`kind` is `increase`, `decrease`, `withdrawn` or `new_destination`, and `cause` is `repriced`, `prefix_added` or `prefix_removed`. An increase is `hidden` unless it was repriced. Only a notice has `effective_on`.

A sheet can list 250,000 prefixes, and there can be 100 drafts and 10,000 customers. The largest notice is 100 MB of JSON, and takes about 2 seconds.

Notices, reviews, sheets, decks, schedules and previews are built four at a time, and callers take turns. One that has waited 100 seconds gets a 503 with the code `busy`, and should ask again. Lookups and writes don't wait for these.

A change that's still being saved as UTC midnight passes keeps the day on which it began. Until it's saved, every read waits for it, so that nobody is told of a yesterday that then changes. A read that has waited 25 seconds for that gets the same 503.

### When the server is full
Every published sheet stays in memory for good. The stored data may take **two thirds of the memory, less 256 MB**, which leaves room for a lone caller to get the largest notice, or a deck of 250,000 rows. The memory is `STET_MEMORY`, or else the container's or the machine's. Below about 400 MB, the limit is a 32nd of it.

| Each | Counts as |
|-|-|
| Sheet or draft, even an unedited one | 2 KB, and 40 bytes a prefix once their number is rounded up to a power of two. That's 10 MB for the largest |
| Notice, of which a sheet has one for each customer | 80 bytes |
| Customer or key | 2 KB |

So `STET_MEMORY=2G` holds 110 of the largest sheets and drafts together, and `4G` holds 247. With 10,000 customers, `2G` holds 101.

A request that would grow the data past the limit gets 507 with the code `storage_full`, and changes nothing. **Discard the drafts that you don't need, or restart the server with more memory.** Data that's already over the limit still opens, and whatever doesn't grow it still works, such as discarding a draft or revoking a key. Its notices may get 503 until there's more memory. A preview doesn't say whether there's room to publish.

## Decks and schedules
Notices and reviews compare published sheets. While notice periods overlap, a customer pays a mix of those, which is their *deck*. By longest prefix, it prices every number as their lookup does. It lists no redundant prefix, may hold a row that no sheet has, and can be longer than a sheet may be. `version` is that of their latest notice, whatever the date, or 0 if there's none.

A schedule has a step for each day whose deck differs from the day before's. A step has its `date`, and the `edits` and `changes` between those two decks. A preview is refused with `stale_draft`, `no_edits` or `clock_behind` where publishing would be. A schedule or a preview gets a 409 with the code `schedule_too_large` past these limits:

| What's limited | To | In | What to do |
|-|-|-|-|
| The rows that several steps edit in all | 250,000 | JSON and CSV | Ask for fewer days |
| The rows that a single step edits | 1,000,000 | JSON and CSV | Load that day's deck, and ask for the schedule from the next day |
| The prefixes in all the steps' `except` lists | 8,500,000 | JSON | Ask for fewer days, or for CSV |

So a prefix above 249,999 others can change in 34 steps of one JSON schedule.

**What can still get 507.** A request may use 1 GB, and no limit above counts the sheets that have to be read. So a deck, a schedule or a preview can get 507 `over_memory` if the sheets that are in force or pending on its days list more than about 4 million different prefixes between them. Ask for fewer days, or for a date when those sheets' notice periods have ended. A reply that's near a limit also needs about 600 MB that the data and other requests aren't using. Without that, it gets 503 or 507, so ask again or for fewer days. A write gets 507 if the server or its disk is full.

A deck and a schedule take `format=json`, the default, or `format=csv`. CSV always has its header, its lines end in CR LF, and its rates have six decimal places. A deck's header is `prefix,rate`. A schedule's is `effective_on,action,prefix,rate`, where `action` is `set`, or `remove` with an empty rate.

After 30 daily sheets of 250,000 prefixes, with 1% of the rows changed in each, each of these routes takes 1 to 5 seconds for a customer on 30 days' notice. That grows with the number of sheets that are pending on the days asked for. If one prefix above all the others changes daily too, that month's schedule is 170 MB of JSON, and takes 6 seconds and about 700 MB of the 1 GB that a request may use. With 120 such sheets all waiting for one named date, these routes take 3 to 6 seconds.

### Keeping a switch in step
1. Fetch today's deck, and the schedule since the day after the deck's `date`. If their `version`s differ, a sheet was published in between, so fetch both again.
2. Load the deck. Apply each step's `edits` at 00:00 UTC on its `date`.
3. Check the `version` through the day. When it changes, drop the steps that you've queued, and start again from 1.

A sheet that's published later today can change today's deck and today's step, as well as later ones, and its decreases cover the whole day. So replace the whole deck, and don't apply today's new step on top of the old one. A step starts from yesterday's deck, so it doesn't undo an edit that you applied this morning, and it may be gone altogether. Only past days' decks and steps are final.

`schedule?since=9999-12-31` is a cheap way to get the `version`. CSV doesn't have it, so check that it's the same before and after you fetch the two files.

## How sure it is
### Proved
Here a notice's period runs to its `increases_on`, so it includes any wait for a named date. Having no rate counts as the highest price. So a withdrawal is a rise, but a number that has had no rate for a whole day can come back at any rate, with no wait.

**Prices,** after any run of requests, including ones that add customers or change their terms:
- A number is priced by the longest listed prefix that it starts with. What a customer pays, in the rules below, is what their lookup gives.
- Nothing that's done from today on raises a customer's price for a day before the `earliest_increase_on` that they're shown today. Nothing changes an earlier day's price.
- A customer pays no more than the latest sheet's prices from the day that they're told of it, so its decreases apply at once. They pay exactly its prices from the end of its notice period.
- If a number had a rate yesterday and has a higher one today, a notice whose period ends today gave it at least that rate. If it has lost its rate, such a notice withdrew it.
- A sheet that gives a number the same price as the one before, as a pruned sheet does, doesn't change what an existing customer pays for it on any day.
- After a change of notice period, a sheet waits for the new period, and for the old one to pass from the day of the change. It waits no longer, except for a named date.

**Named dates:**
- Each customer's notice has the named date, or their `earliest_increase_on` if that's later. From then on, their `earliest_increase_on` is never before the named date.
- Before the named date, a customer who had the previous sheet pays no more than if neither this sheet nor any later one had been published. Their notices of later sheets wait for it too.
- Naming a date delays no decrease: on no day does a number cost more than if the sheet had been published without one.

**Notices and reviews:**
- Each number whose price differs between the two sheets is covered by exactly one of the `changes`, going by its `prefix` and `except`, and no other number is. That change has the right rates, `kind`, `cause` and `hidden`.
- An increase or a withdrawal is `effective_on` the end of the notice period, and any other change on the day of issue.
- Once a notice is issued, a change's rates are ceilings. The customer pays at most `old_rate` before `effective_on`, and at most `new_rate` until the next notice's period ends.
- From `effective_on` they pay exactly `new_rate`, unless an earlier notice is still in its period or a later one has been issued. A number that's priced again after a withdrawal may also stay cheaper until this notice's period ends.
- The `edits` are exactly the rows that differ, and applying such edits to the previous sheet gives exactly the new one.
- Removing redundant prefixes changes no price, and leaves none that's redundant.

**Decks, schedules and previews:**
- A deck for any date prices every number exactly as that customer's lookup does, and lists no redundant prefix.
- A schedule that's given has one step, in date order, for each day that was asked for whose deck differs from the day before's, and for no other. What's proved above of a review's `edits` and `changes` is true of each step and its two decks.
- A CSV schedule is written from just the rows in which each of those days' decks differs from the day before's.
- Applying those steps in order, to the deck for the day before `since`, reproduces each day's deck exactly.
- A preview is exactly the schedule that publishing that draft at that moment, with the same named date or none, gives the customer. A draft's preview is refused just when publishing it, or that schedule as JSON, would be, unless that's because the server is full.

**Stored data,** for every route. These are checked on every write too:
- A published sheet is the draft at the revision that's recorded as approved, and that draft began as the latest sheet. Every edit gives a draft a new revision.
- Published sheets and notices never change, and a customer is never removed.
- Every customer has notice of the latest sheet, with their whole notice period. It waits for the sheet's named date, unless they were added afterwards. A notice is dated the day that it's saved, and a customer's notices begin and end in order.

**Publishing:** a review shows the draft's own revision and base. That revision is published unless the draft is gone, changed, stale or unedited, the named date isn't 1 to 120 days ahead, or the clock is behind. The date that's saved and replied with is the one that was named. The store may still refuse to save it, as when the server or its disk is full.

**Parameters:** no route but `/healthz` succeeds or saves anything until it has checked its query for names that it doesn't take. That the check refuses the right names is only tested, for every route.

**Privacy:** the routes about a customer admit only that customer and staff. What they reply or refuse doesn't depend on a draft, a key, or another customer's terms or notices. Less is proved of the list of notices: it holds only the customer's own. That it leaves none out, and that other customers' notices don't affect its paging, is only tested.

### Where the proofs stop
- They're about the functions that the routes call. A customer's reads, previews and publishing are also proved to use the customer, number, dates, version, draft and revision that were asked for.
- The rest of each route is only tested: signing in, reading the request and the clock, using today for a date that's left out, saving the `notice_days` that a manager sent, and writing JSON or CSV.
- While an increase is pending, the rules above limit how much a customer pays, but not how little. That they pay just the lowest of the rates involved is only tested, since the proofs and the code share the function that picks it.
- "Today" is the server's date. A clock that's set back is only noticed if it's before the last day on which anything was saved. Reads don't count. A sheet that's published while it goes unnoticed can change past prices and cut a notice period short.
- They take a change to happen in one instant. That reads wait for one that's being saved at midnight is only tested, with a disk that takes seconds or minutes.
- They start from an empty store, and take the store's own code on trust. Nothing checks the rows that were saved by an earlier release, or changed by hand.
- They say nothing of how long a reply takes, or of a call that panics or runs out of memory. "Decks and schedules" says what can run out.

### Checked as it runs
- On every write: only a manager publishes, issues keys or sets terms, only staff change a draft, the quotas hold, and the data doesn't grow past its limit.
- On every lookup: the store gives a customer's notices in order of version.

### Only tested
The tests that fill a server with 2 GB aren't part of the gate. `slow/run.sh` runs them.
- The staff's routes refuse a customer. A test also runs the server with and without another customer, their new terms or a draft, and compares all that a customer is sent.
- Uploading, editing and pruning save the sheet that was asked for, and a review's `summary` has the right counts.
- Thirty customers who ask for the largest notice together all get it, from a server with 2 GB.
- A server that has been filled with sheets, drafts, notices or keys still sends its largest notice, before and after a restart. The limit goes by an estimate, which leaves out the replies that are kept for a day for `idempotency-key`.
- A schedule is refused as too large just when it's past one of its limits. A full server with 2 GB gives the longest and the widest that the tests make within them.
- Rows, changes and CSV lines are in the order of their prefixes as text, and a step is the same as a review of its two decks in every detail.
- A deck, a schedule and a preview each take under 10 seconds with 30 of the largest sheets pending. That script can't move the clock, so it publishes them on one day, with their increases due on 30.
- A named date doesn't affect a customer who's added afterwards, and `GET /sheets` shows it.
- A sheet can be published with a named date to 10,000 customers.
- A crash or a race never leaves a sheet half published.
- Notices, lookups, decks and schedules agree with a plain model over HTTP, as customers join and change their terms, as sheets name dates, and after a power cut.
