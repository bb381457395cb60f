# Reviews

## 2027-01-08, at 43a9041
I found no wrong price or date, and no way to see or change another's data. There are two minor bugs. Each is a schedule that fails with an error, and needs many of the largest sheets.

### Bugs
1. **A schedule with 90 edited rows gets 507.**
   - Input: add acme with `notice_days` 0. Publish a sheet with 1 at a rate of 1, and 1000000 to 1249998 at 0.01. Then, for n from 1 to 90, publish a sheet that only sets 1 to n + 1, with `increases_on` n days from today. Get `/customers/acme/schedule`, with `since` tomorrow.
   - Right answer: 90 steps of one edit each. README.md says that a schedule is refused just when several steps edit more than 250,000 rows, and then with 409 `schedule_too_large`.
   - What it did: 507 `over_memory`, as did the preview of a further draft. With 80 sheets, both work. With 120, `format=csv` gets 507 too, though that answer is under 4 KB. A customer on 90 days' notice gets the same 507 from a plain `/schedule`, when such a prefix has risen in each daily sheet. README.md warns that this shape takes much memory, but not that it fails. Asking for fewer days gets round it.
2. **A single step is refused for its size.**
   - Input: add acme with `notice_days` 7. Publish 10 sheets that all name one date, 24 days from today. For n from 0 to 9, sheet n lists just the 250,000 prefixes from 100000000000000 + 250,000 × n, at 0.01. Get acme's schedule, with that date as both `since` and `until`.
   - Right answer: one step, which removes 2,250,000 rows. README.md says, "A single step is never refused for its size."
   - What it did: 507 `over_memory`, as JSON and as CSV, saying to ask for less, which can't be done. With 9 sheets it works. Real sheets are unlikely to differ so much, and that day's deck can still be fetched.

### For the owner to decide
README.md or NOTES.md names each of these gaps. I tried each, and it could hurt someone.

1. **Should a named date be correctable?** A sheet with only a decrease named May 8, 120 days ahead. The next sheet raised a rate and named March 1. Its reply said March 1, but both existing customers had to wait until May 8. The manager gets no warning. Nor do they when a notice period outlasts the date, which is the open question in NOTES.md.
2. **Should a mistyped decrease be correctable on the same day?** With that date pending, 0.0015 was published for 0.15, and put right a moment later. A customer on 7 days' notice then paid 0.0015 for 120 days. Without a named date, it would be 8.
3. **How much memory will the server have?** Sheets are kept for good. With `STET_MEMORY=2G`, the 195th sheet of 250,000 prefixes was refused with 507, though each changed just one row. By then a customer's deck got 503, even after a restart, and no route removes a sheet. Lookups still worked. NOTES.md gives the growth, but not that decks stop.
4. **Is it enough to notice a clock that's set back only by the last save?** Nothing had been saved for 20 days, and an increase was published with the clock 15 days slow. Once the clock was right, yesterday's rate had gone from 0.1 to 0.2, with no real notice.

These behave as the owner has accepted in NOTES.md:
- A number at 0.02 was withdrawn for one whole day, and came back at 0.9 at once, even though that sheet named a later date. Its review counted no increase. For a customer on longer notice, the notice said 0.9 from that day, while they still paid 0.02 for a month.
- A `notice_days` of 3000, corrected to 30 at once, blocks that customer's increases until 2035.
- One draft saved with the clock a year ahead blocks publishing with `clock_behind`.

### What I tried
All of it was over HTTP, on the built program. Where days had to pass, a scratch copy with a shifted clock wrote the other days' data.
- **Prices:** 120 random histories of 17 days, with nested prefixes, withdrawals, named dates, newcomers, changed terms and restarts. About 210,000 prices agreed with a model of my own. Decks, replayed CSV schedules, lookups, previews and notices' dates agreed with each other.
- **Input:** odd rates, prefixes, titles and dates, repeated and misspelled fields, another customer's cursor, and named dates 0, 1, 120 and 121 days ahead. An unknown query parameter is ignored, so `POST …/publish?increases_on=…` publishes with no date, as its reply shows.
- **Callers:** strangers, revoked keys, an analyst with a customer's name, and a customer whose name begins another's. Of 16 who published one draft at once, one succeeded. A repeat with an idempotency key got the first reply, even after a restart.
- **Storage:** 12 kills while publishing to 10,000 customers lost no sheet that had been confirmed. A linked data folder works, a second server on it is refused, and so is a write once the journal has been replaced. A journal that's cut in half is refused after a clean stop. After a kill, the store takes that for a torn write, logs it, and starts with the sheets that are left.
- **Size:** 1,100 small sheets, paged, and 352 daily sheets of 250,000 prefixes, whose schedule for the year took 9 seconds. While one customer asked for 56 of those, another got their deck in 7 seconds, and publishing didn't wait.
