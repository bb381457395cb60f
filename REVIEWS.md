# Reviews

## 2027-01-08, at 43a9041
I found no wrong price or date, and no way to see or change another's data. There are two minor bugs. Each is a schedule that fails with an error, and needs many of the largest sheets.

### Bugs
1. **A schedule with 90 edited rows gets 507.**
   - Input: add acme with `notice_days` 0. Publish a sheet with 1 at a rate of 1, and 1000000 to 1249998 at 0.01. Then, for n from 1 to 90, publish a sheet that only sets 1 to n + 1, with `increases_on` n days from today. Get `/customers/acme/schedule`, with `since` tomorrow.
   - Right answer: 90 steps of one edit each. README.md says that a schedule is refused just when several steps edit more than 250,000 rows, and then with 409 `schedule_too_large`.
   - What it did: 507 `over_memory`, as did the preview of a further draft. With 80 sheets, both work. With 120, `format=csv` gets 507 too, though that answer is under 4 KB. A customer on 90 days' notice gets the same 507 from a plain `/schedule`, when such a prefix has risen in each daily sheet. README.md warns that this shape takes much memory, but not that it fails. Asking for fewer days gets round it.
2. **A single step is refused for its size.**
   - Input: add acme with `notice_days` 7. Publish 10 sheets that all name one date, 24 days from today. For n from 0 to 9, sheet n lists just the 250,000 prefixes from 100000000000000 + 250,000 × n, at 0.01. Get acme's schedule, with that date as both `since` and `until`.
   - Right answer: one step, which removes 2,250,000 rows. README.md says, "A single step is never refused for its size."
   - What it did: 507 `over_memory`, as JSON and as CSV, saying to ask for less, which can't be done. With 9 sheets it works. Real sheets are unlikely to differ so much, and that day's deck can still be fetched.

### For the owner to decide
README.md or NOTES.md names each of these gaps. I tried each, and it could hurt someone.

1. **Should a named date be correctable?** A sheet with only a decrease named May 8, 120 days ahead. The next sheet raised a rate and named March 1. Its reply said March 1, but both existing customers had to wait until May 8. The manager gets no warning. Nor do they when a notice period outlasts the date, which is the open question in NOTES.md.
2. **Should a mistyped decrease be correctable on the same day?** With that date pending, 0.0015 was published for 0.15, and put right a moment later. A customer on 7 days' notice then paid 0.0015 for 120 days. Without a named date, it would be 8.
3. **How much memory will the server have?** Sheets are kept for good. With `STET_MEMORY=2G`, the 195th sheet of 250,000 prefixes was refused with 507, though each changed just one row. By then a customer's deck got 503, even after a restart, and no route removes a sheet. Lookups still worked. NOTES.md gives the growth, but not that decks stop.
4. **Is it enough to notice a clock that's set back only by the last save?** Nothing had been saved for 20 days, and an increase was published with the clock 15 days slow. Once the clock was right, yesterday's rate had gone from 0.1 to 0.2, with no real notice.

These behave as the owner has accepted in NOTES.md:
- A number at 0.02 was withdrawn for one whole day, and came back at 0.9 at once, even though that sheet named a later date. Its review counted no increase. For a customer on longer notice, the notice said 0.9 from that day, while they still paid 0.02 for a month.
- A `notice_days` of 3000, corrected to 30 at once, blocks that customer's increases until 2035.
- One draft saved with the clock a year ahead blocks publishing with `clock_behind`.

### What I tried
All of it was over HTTP, on the built program. Where days had to pass, a scratch copy with a shifted clock wrote the other days' data.
- **Prices:** 120 random histories of 17 days, with nested prefixes, withdrawals, named dates, newcomers, changed terms and restarts. About 210,000 prices agreed with a model of my own. Decks, replayed CSV schedules, lookups, previews and notices' dates agreed with each other.
- **Input:** odd rates, prefixes, titles and dates, repeated and misspelled fields, another customer's cursor, and named dates 0, 1, 120 and 121 days ahead. An unknown query parameter is ignored, so `POST …/publish?increases_on=…` publishes with no date, as its reply shows.
- **Callers:** strangers, revoked keys, an analyst with a customer's name, and a customer whose name begins another's. Of 16 who published one draft at once, one succeeded. A repeat with an idempotency key got the first reply, even after a restart.
- **Storage:** 12 kills while publishing to 10,000 customers lost no sheet that had been confirmed. A linked data folder works, a second server on it is refused, and so is a write once the journal has been replaced. A journal that's cut in half is refused after a clean stop. After a kill, the store takes that for a torn write, logs it, and starts with the sheets that are left.
- **Size:** 1,100 small sheets, paged, and 352 daily sheets of 250,000 prefixes, whose schedule for the year took 9 seconds. While one customer asked for 56 of those, another got their deck in 7 seconds, and publishing didn't wait.

## 2027-01-08, at 30696cb
A second look at the same code, where the review above didn't go. I found one minor bug, which needs a sheet to be published in the last moment of a UTC day.

### Bugs
1. **A sheet that's being saved as midnight passes changes yesterday's price, and raises today's before `earliest_increase_on`.**
   - Input: on March 1, add zen with `notice_days` 0, and publish 44 at 0.05 and 5 at 0.02. Draft 44 at 0.03 and 5 at 0.09. Publish that at 23:59:59.9, in a scene with `set_disk_fault(:slow(500ms))`. At 00:00:00.1, zen gets their terms, their deck, and 44's rate for March 1. Once publishing has replied, they ask again.
   - Right answer: 44 still costs 0.05 on March 1, and 5 still costs 0.02 on March 2. On March 2, zen had been given those rates, and an `earliest_increase_on` of March 3. NOTES.md's rule 2 says that past days' prices never change, and README.md that past days' decks are final.
   - What it did: 44 cost 0.03 on March 1, and 5 cost 0.09 on March 2. The notice is dated March 1, though zen couldn't see it until its increase had begun.
   - It needs no faulty disk. A scratch build with only its clock shifted did the same on a real one, with 10,000 customers. The window is the time that publishing takes, which was 30 ms there.

### For the owner to decide
1. **Should customers on ordinary links have to retry a large download?** README.md says that callers take turns, and that thirty who ask for the largest notice together all get it from a server with 2 GB. That depends on their reading it very fast. When each read at 100 Mbit/s, 5 got it, and 25 got 503 `unavailable` within 4 seconds, with `retry-after: 1`. Of 100 who read the largest sheet's deck as CSV at 20 Mbit/s, 59 got that 503. It's the server library's way of holding off callers, so I don't count it as a bug, but the only 503 that README.md names is `busy`, after 100 seconds.
2. **Should drafts count when the server's memory is sized?** This adds to question 3 above. A draft takes as much as a published sheet, even if it's unedited, and README.md and NOTES.md count only sheets. With 2 GB and 100 of the largest sheets, 95 new drafts made decks and notices get 503, even after a restart. Drafts could still be discarded.

### What I tried
It was over HTTP on the built program, apart from midnight and the failed syncs, which were scenes that I didn't commit.
- **Upgrades:** data that was written by 1b8cc68 and by 76d0bbf opens with the same answers, and its keys and drafts still work. Going back to either after a date has been named is refused, and loses nothing.
- **A bad disk:** a write that the journal has no room for gets 507, and publishing works again once there's room. A flipped bit is refused at startup. A sheet whose sync failed got 503 `unsure`, and didn't come back, backdated, after a kill, a stop or a power cut two days later.
- **Races:** 400 edits to one draft, 32 at a time, were all kept. In 200 races of publishing against an edit, a discard and a new customer, nothing unreviewed was published, and no newcomer missed a sheet. An upload that's cut short, or whose key is revoked midway, saves nothing. An idempotency key doesn't give out a customer's key again, or carry over to another draft or caller.
- **Input:** rates with huge exponents or 5,000 digits, the years 0 and 9999, extreme versions and cursors, a server in another time zone, 250,000 bad rows, and 30 MB of junk. Each got the right answer or a 4xx.
- **Size:** 1,100 small sheets to 10,000 customers took 360 MB, and 5 seconds to restart. Sheets of 250,000 prefixes that nest 15 deep, or are multiples of 2^31 or 10^9, took under a second a route. 300 fast readers all got the largest notice, while lookups and publishing took at most about 0.2 seconds. The slowest schedule had 120 pending sheets that each raised all 250,000 rows, and one that took it all back. It rightly had no steps, and took 9 seconds, or 18 with four at once. With eight asked for, another customer's "cheap" check of the `version` waited 17 seconds for its turn.
