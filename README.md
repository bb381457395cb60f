# Calling Rate Sheet Notices

An HTTP service that publishes wholesale phone rates by dialing prefix. The longest listed prefix prices a call, so adding or removing a prefix can raise a price that no row shows. Analysts draft a sheet, and its review uncovers those increases. When a manager publishes it, decreases apply at once, and increases after each customer's notice period. Customers fetch their own notices, and look up a number's rate on any date.

NOTES.md has the open questions, and the rules that SPEC.md leaves open.

## Running it

    stet build
    export MANAGER=$(openssl rand -hex 16)
    MANAGER_TOKENS=mia:$MANAGER tmp/main &

`MANAGER_TOKENS` lists the managers, as `name:token` pairs with commas between them. `HOST`, `PORT` and `DATA` default to 127.0.0.1, 8080 and the folder data/.

This publishes a sheet, and then one without its cheap prefix 447:

    call() { curl -s "127.0.0.1:8080$2" -H "Authorization: Bearer $1" "${@:3}"; echo; }
    field() { python3 -c "import json, sys; print(json.load(sys.stdin)['$1'])"; }

    call $MANAGER /customers --json '{"name": "acme", "notice_days": 7}'
    ACME=$(call $MANAGER /keys --json '{"role": "customer", "name": "acme"}' | field key)
    ANN=$(call $MANAGER /keys --json '{"role": "analyst", "name": "ann"}' | field key)

    DRAFT=/drafts/$(call $ANN /drafts --json '{"title": "First rates"}' | field id)
    call $ANN $DRAFT/rates -X PUT --json '{"rates": [{"prefix": "44", "rate": 0.05}, {"prefix": "447", "rate": 0.01}]}'
    call $MANAGER $DRAFT/publish --json '{"revision": 2}'

    DRAFT=/drafts/$(call $ANN /drafts --json '{"title": "Tidying up"}' | field id)
    call $ANN $DRAFT/edits --json '{"remove": ["447"]}'
    call $ANN $DRAFT/review                                                # one hidden increase
    call $MANAGER $DRAFT/publish --json '{"revision": 2}'

    call $ACME /customers/acme/notices/2
    call $ACME '/customers/acme/rate?number=447700900123'                  # still 0.01
    call $ACME '/customers/acme/rate?number=447700900123&date=2099-01-01'  # 0.05

## Routes
Every route but `GET /healthz` needs a bearer token. A manager can do all that an analyst can, and both can read all that any customer can.

| Who | Route | What it does |
|-|-|-|
| Manager | `POST /customers` | Adds a customer, from `name` and `notice_days` |
| | `PATCH /customers/:customer` | Changes their `notice_days` |
| | `POST /keys` | Issues a key to the `name` in the `role` "analyst" or "customer". It's shown only once |
| | `GET /keys`, `DELETE /keys/:id` | Lists keys, and revokes one |
| | `POST /drafts/:id/publish` | Publishes the draft, if it's still at the `revision` that was reviewed |
| Analyst | `POST /drafts` | Starts a draft with a `title`, as a copy of the latest sheet |
| | `GET /drafts`, `GET /drafts/:id`, `DELETE /drafts/:id` | Lists drafts, shows one, and discards one |
| | `GET /drafts/:id/rates`, `PUT /drafts/:id/rates` | Reads or replaces all of its `rates` |
| | `POST /drafts/:id/edits` | Applies edits: rows to `set`, and prefixes to `remove` |
| | `POST /drafts/:id/prune` | Removes its redundant prefixes |
| | `GET /drafts/:id/review` | Shows its `edits`, the `changes` of price that they cause, and a `summary` |
| | `GET /sheets`, `GET /sheets/:version` | Lists the published sheets, and shows one's rates |
| | `GET /customers` | Lists the customers |
| Customer | `GET /customers/:customer` | Shows their `notice_days`, and the `earliest_increase_on` for a sheet that's published today |
| | `GET /customers/:customer/notices` | Lists their notices, one for each published sheet |
| | `GET /customers/:customer/notices/:version` | Shows the `edits` from `previous_version`, and the dated `changes` |
| | `GET /customers/:customer/notices/:version/sheet` | Shows the sheet that those edits lead to |
| | `GET /customers/:customer/rate?number=…&date=…` | Gives the `rate`, or null if there's none. `date` defaults to today |

A list has `items` and `next`. Pass `next` as `?from=` for the following page, with a `limit` of up to 200.

Each of the `changes` is about the numbers that start with `prefix` and with none of `except`:

    {"prefix": "447", "except": ["4479"], "old_rate": 0.01, "new_rate": 0.05, "kind": "increase",
     "cause": "prefix_removed", "hidden": true, "effective_on": "2027-03-18"}

`kind` is `increase`, `decrease`, `withdrawn` or `new_destination`, and `cause` is `repriced`, `prefix_added` or `prefix_removed`. An increase is `hidden` unless it was repriced. Only a notice has `effective_on`.

A sheet can list 250,000 prefixes, and there can be 100 drafts and 10,000 customers. Every published sheet stays in memory, at about 10 MB for the largest. The largest notice is 100 MB of JSON, and takes about 2 seconds.

## How sure it is
**Proved,** for every sheet and number:
- A number is priced by the longest listed prefix that it starts with.
- Publishing a sheet raises no price for a customer until their notice period has ended, whatever was edited. Several sheets in a row raise none until one of their periods has ended. Changing the period doesn't bring `earliest_increase_on` forward.
- If a number costs more than it did yesterday, one of the customer's sheets raised its price with today as the date. This takes their notice periods to end in order, which is checked on every write.
- A sheet changes no earlier day's price, and its decreases apply from its first day. From the end of its notice period, a customer pays exactly its prices, until there's a newer sheet.
- Comparing two sheets finds every number whose price changes, with its old and new price. Each increase is either a higher rate on a row that both sheets list, or flagged as hidden.
- Removing redundant prefixes changes no price, and leaves none that's redundant.
- Applying the edits between two sheets to the first gives exactly the second.

Those proofs are about the pricing functions. Loading a customer's sheets for them and writing their answers as JSON are only tested, and that includes each change's `except` and `effective_on`.

**Checked on every write:** only a manager publishes, issues keys or sets terms. Published sheets and notices never change. Every customer gets notice of each sheet, with their whole notice period.

**Only tested:** that a customer sees nothing of another's and no draft, that only the reviewed revision is published, and that a crash or a race never leaves a sheet half published.
