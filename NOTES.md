# Notes

## What must always hold
1. No number's price rises before my notice period ends, whatever edit caused the rise.
2. I get a decrease on the day that it's published, and the prices of past days never change.
3. Every price that changes is in the review and in my notice, even if its prefix was only added or removed.
4. Removing redundant prefixes never changes any price.
5. Applying my change notice to the previous sheet reproduces the new sheet exactly.
6. Only a manager publishes, and what's published is exactly the draft that they reviewed.
7. No other customer sees my notices, terms, deck or schedule, and no customer sees a draft.
8. My deck for any date prices every number exactly as my lookup does.
9. Applying my schedule's steps in order, to my deck for the day before `since`, reproduces each day's deck exactly.
10. A preview is exactly the schedule that publishing that draft at that moment, with the same named date or none, gives the customer.
11. If my notice has a named date, none of its increases reaches me before that date, whatever is published later.
12. Naming a date never delays a decrease.
13. A query parameter that a route doesn't take is never ignored.
14. With a right clock, no change that I couldn't yet see alters a past price, or raises one before the `earliest_increase_on` that I was shown.
15. The service refuses more data before it's too full to send me a notice.

## Other rules
### Sheets and drafts
- All customers share one series of sheets, in the operator's one currency. Only their notice periods differ.
- A prefix is redundant if the nearest shorter one has the same rate, and a sheet keeps it until an analyst prunes the draft. A number may be as short as its prefix, so 44 still has a range of its own, and isn't redundant, when 440 to 449 are all listed.
- Any analyst may edit any draft, and a manager may publish their own. Publishing removes the draft.

### When prices change
- A notice period is counted in UTC days, and the day of publication doesn't count. With 7 days' notice, a sheet published at any time on March 1 raises prices on March 9. With 0 days, it raises them on March 2.
- When a notice period is changed, notices that were already issued keep their dates. A period that's entered too long can't be taken back at once.
- A named date can't be taken back, and a change of notice period doesn't lift it. It holds back later sheets' increases even if its own sheet has none, but it doesn't put off an increase that an earlier notice announced. The manager isn't warned or refused if a customer's notice period outlasts it.
- A decrease covers the whole UTC day on which it's published. Undoing one is an increase, even if it was mistyped that same day.
- Leaving a number with no rate waits for the notice period, as an increase does. If the number is priced again by the day that the withdrawal is due, the withdrawal is called off, and a higher rate waits for its own notice period. A number's first rate applies at once, and so does any rate once the customer has gone a whole day with none.
- A lookup for a future date goes by what has been published so far.

### Notices and reviews
- A notice or a review compares its sheet with the one that was published before it, even while an earlier increase is pending. The earlier notice keeps its date, and until then the customer pays the lowest price of the sheets involved. If 10 is due to rise to 20, a "decrease" from 20 to 15 is dated that day, but the customer pays 10 until the rise's date, and then 15.
- So both call a withdrawn number that's priced again a `new_destination`, dated that day. Neither flags it as a hidden increase, even for a customer who's still on the old rate.

### Customers
- A new customer starts on the latest sheet at once, even if others are still in its notice period, and has no rates for earlier days. Their first notice starts from the empty sheet, which is version 0.
- A customer can't be removed, so their past rates can always be looked up. Revoking their keys ends their access.

### Requests
- A route that takes no body ignores one.
- A query parameter that a route doesn't take is refused even if it's empty, and `field` names the first. That comes after 401, 403 and the 404 for another customer's path, and before any other fault in the query or the body.
- An `until` before today gets 400 if `since` is left out. So does a parameter of a deck, a schedule or a preview that's sent empty.
- A list whose `from` can't be read as a cursor starts at its first page.
- A named date that's out of range gets 400 before the draft is looked at, so before a 404 or a 409.
- A full server's 507 comes after the route's own refusals.
- A preview is only sent as JSON, so any other `format` gets 400. Its refusals come in the order 403, 400, 404, `stale_draft`, `no_edits`, `clock_behind`, `schedule_too_large`.
- For a deck, a schedule or a preview that has waited for its turn, "today" is the day on which the turn comes.
