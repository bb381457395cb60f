# Notes

## Open questions
- **Should a route that takes no body refuse one?** "Parameter" is taken to mean one in the query. A route that takes a JSON body refuses a field that it doesn't know, but the others, such as `DELETE /drafts/:id` and pruning, don't read a body at all.

## What must always hold
1. No number's price rises before my notice period ends, whatever edit caused the rise.
2. I get a decrease on the day that it's published, and the prices of past days never change.
3. Every price that changes is in the review and in my notice, even if its prefix was only added or removed.
4. Removing redundant prefixes never changes any price.
5. Applying my change notice to the previous sheet reproduces the new sheet exactly.
6. Only a manager publishes, and what's published is exactly the draft that they reviewed.
7. No other customer sees my notices, terms, deck or schedule, and no customer sees a draft.
8. My deck for any date prices every number exactly as my lookup does.
9. Applying my schedule's steps in order, to my deck for the day before `since`, reproduces each day's deck exactly.
10. A preview is exactly the schedule that publishing that draft at that moment, with the same named date or none, gives the customer.
11. If my notice has a named date, none of its increases reaches me before that date, whatever is published later.
12. Naming a date never delays a decrease.
13. A parameter that a route doesn't take is never ignored.
14. With a right clock, no change that I couldn't yet see alters a past price, or raises one before the `earliest_increase_on` that I was shown.
15. The service refuses more data before it's too full to send me a notice.

## Other rules
- A prefix or a number is 1 to 15 digits in international form, with no "+" and no leading 0. A rate is the price of a minute, from 0 to 1,000,000, in the operator's one currency. One with more than 6 decimal places is refused, and not rounded.
- A number may be as short as its prefix. So 44 still has a range of its own, and isn't redundant, when 440 to 449 are all listed.
- A prefix is redundant if the nearest shorter one has the same rate. A sheet keeps it until an analyst prunes the draft, and a deck never lists it.
- A decrease covers the whole UTC day on which it's published. Undoing one is an increase, even on the same day.
- A notice's `old_rate` and `new_rate` are those of the two published sheets. While an earlier increase is pending, the customer may pay less than either.
- So a change's rates are ceilings: `old_rate` until `effective_on`, and `new_rate` until the next notice's period ends. If 10 is due to rise to 20, a "decrease" from 20 to 15 is dated that day, but the customer pays 10 until the rise's date, and then 15.
- A lookup for a future date goes by what has been published so far.
- A new customer starts on the latest sheet at once, even if others are still in its notice period, and has no rates for earlier days. Their first notice starts from the empty sheet, which is version 0.
- A request that gives a prefix twice, or removes one that the draft doesn't list, is refused as a whole.
- Any analyst may edit any draft, and a manager may publish their own. Publishing removes the draft.
- A draft with no edits can't be published. Nor can one that was begun before the latest sheet, since it would undo that sheet. To carry it over, send its review's `edits` to a new draft.
- A named date holds back later sheets' increases even if its own sheet has none, and a change of notice period doesn't lift it. It doesn't put off an increase that an earlier notice announced.
- A named date that's out of range gets 400 before the draft is looked at, so before a 404 or a 409.
- A parameter that a route doesn't take is refused even if it's empty, and `field` names the first. That comes after 401, 403 and the 404 for another customer's path, and before any other fault in the query or the body.
- A full server also refuses a new customer or key, and refuses to publish if there's no room for the notices. That 507 comes after the route's own refusals.
- A list whose `from` can't be read as a cursor starts at its first page.
- A notice period is 0 to 3,650 days. A name is 1 to 64 lower-case letters, digits, hyphens or underscores.
- A customer can't be removed, so their past rates can always be looked up. Revoking their keys ends their access.
- If the server's date is earlier than that of a saved change, publishing and changes to customers are refused with `clock_behind` until it catches up.
- An `until` before today gets 400 if `since` is left out. So does a parameter of a deck, a schedule or a preview that's sent empty.
- A schedule's edited rows are those that it sets and those that it removes. A preview is refused with `schedule_too_large` as the JSON schedule would be.
- A preview is only sent as JSON, so any other `format` gets 400. Its refusals come in the order 403, 400, 404, `stale_draft`, `no_edits`, `clock_behind`, `schedule_too_large`.
- For a deck, a schedule or a preview that has waited for its turn, "today" is the day on which the turn comes.

### Settled questions
SPEC.md leaves these open, and the owner has accepted each answer.
- **Do customers have different prices?** No. There's one series of sheets, and only the notice period differs.
- **When does a notice period end?** Dates are in UTC, and the day of publication doesn't count. With 7 days' notice, a sheet published at any time on March 1 raises prices on March 9. With 0 days, it raises them on March 2. A later date that's named for that sheet, or for an earlier one since the customer was added, extends the period to that date.
- **What if a named date comes before a customer's notice period ends?** They keep their period, as their notice shows, and the manager isn't warned or refused. `GET /sheets` shows the date that was named.
- **Can a named date or a mistyped decrease be taken back?** No.
- **Is it an increase when a number is left with no rate at all?** It waits for the notice period as one does, since losing a destination hurts at least as much. A number's first rate applies at once.
- **What if a withdrawn number is priced again?** If that's by the day that the withdrawal is due, the withdrawal is called off, and a higher rate waits for its own notice period. Once the customer has gone a whole day with no rate for it, it's a new destination, and any rate applies at once.
- **Should a review flag that as a hidden increase?** It doesn't. A review and a notice compare two sheets, so both call it a `new_destination`, dated that day, even for a customer who's still on the old rate.
- **Which is "the previous sheet" while an earlier increase is still pending?** The one that was last published. The earlier notice keeps its date, and until then the customer pays the lowest price of the sheets involved.
- **Can a notice period be changed?** Yes, by a manager, and notices that were already issued keep their dates. A longer period applies to the next sheet. After a change to a shorter one, no increase comes until the old period has passed, counted from the day of the change. So a period that's entered too long can't be taken back at once.
- **What if the server's clock runs ahead by mistake?** If anything is saved meanwhile, even a draft, then publishing and changes to customers are refused until that date really comes. Nothing overrides this, since the server can't tell it from a clock that's set back.
- **How soon is a slow clock noticed?** Only when its date is before that of the last saved change.
- **How long are old sheets kept?** For good, and in memory, so that any past date can be looked up. Publishing the largest sheet daily would take about 4 GB more each year, and so 6 GB more of `STET_MEMORY`.
