# Notes

## Open questions
SPEC.md doesn't settle these. Each has the answer that the program gives today.
- **Do customers have different prices?** No. There's one series of sheets, and only the notice period differs.
- **When does a notice period end?** Dates are in UTC, and the day of publication doesn't count. With 7 days' notice, a sheet published at any time on March 1 raises prices on March 9. With 0 days, it raises them on March 2.
- **Is it an increase when a number is left with no rate at all?** It waits for the notice period as one does, since losing a destination hurts at least as much. A number's first rate applies at once.
- **Which is "the previous sheet" while an earlier increase is still pending?** The one that was last published. The earlier notice keeps its date, and until then the customer pays the lowest price of the sheets involved.
- **Can a notice period be changed?** Yes, by a manager, and notices that were already issued keep their dates. A longer period applies to the next sheet. After a change to a shorter one, no increase comes until the old period has passed, counted from the day of the change. So a period that's entered too long can't be taken back at once.

## What must always hold
1. No number's price rises before my notice period ends, whatever edit caused the rise.
2. I get a decrease on the day that it's published, and the prices of past days never change.
3. Every price that changes is in the review and in my notice, even if its prefix was only added or removed.
4. Removing redundant prefixes never changes any price.
5. Applying my change notice to the previous sheet reproduces the new sheet exactly.
6. Only a manager publishes, and what's published is exactly the draft that they reviewed.
7. No other customer sees my notices or my terms, and no customer sees a draft.
