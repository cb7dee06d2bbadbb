# Reviews

## 2027-01-09
I read the code and the claims, and ran the built server on Postgres. I tried odd text and numbers,
the edges of the rules, repeats, 16 writers on two servers, a kill with retries, a mix of 2,000 lots
during other work, tokens that end mid-request, and each gap that README.md or NOTES.md names. I
compared some 48,000 proposals and capacities with known mixes or an exact linear program. The books
always balanced.

### Bug
**Someone whose token has been ended can still write, and a manager can get a new token.** Hire a
manager as account 2. They begin `POST /accounts/2/token` and take a second to send its body.
Meanwhile the admin sends `DELETE /accounts/2/token`, and gets 204. The first request should get 401,
by rule 7 in NOTES.md. It got 201 and a working manager's token. A manager who just renews their token
in a loop outlasted 17 of 20 removals. In the same way, a removed clerk sold 900 kg, and a removed hand
rejected a whole row 3 s after the 204. This has been fixed.

### For the owner to decide
1. **Following the proposals can strand a wet load.** With `max_row_kg` 5,000, take 1,000 kg of scraps
   at 85% moisture, 7,200 kg at 70% and 4,000 kg of chips. Two like rows would hold it all, and the
   capacity is 1,533 kg more. But each proposal takes the driest food, since more of that fits. After
   two, 782 kg of the oldest load has no mix, and the capacity is 0. Each row could take a share of
   every load instead, and would then hold less food.
2. **A weighing can put more on sale than came off the screen.** A row of 1,500 kg was screened to 300
   fine and 100 coarse, weighed at 1,400, and all 1,400 were sold. That allows for rain and for a
   mistyped screening. But a row can't be screened in two goes, so a hand who stops halfway has the
   rest booked as lost, and can only get it back as screened compost. A cap would stop all three.
3. **A mix for an existing row ignores what's in it.** For a row of 5,000 kg of bare scraps, the
   proposal was 100 kg more with 50 of chips, "in range". The 2,500 kg of chips that put the row right
   were "out of range". Judging the whole row would need its present moisture.
4. **A manager can take a token for any account,** even the admin's, and it outlasts their own. The
   journal then names that account. So when a manager leaves, replace every token that they gave out.
5. **A retry is only safe with an `Idempotency-Key`,** which is optional. A sale of 700 kg that was sent
   twice without one was booked twice. Requiring it would refuse a plain `curl`.
6. **The search misses more than NOTES.md said, but only small mixes.** With 200 different dry lots, it
   gave `no_mix` for 5 kg of food that had one at 55 to 60% moisture, and for 21 kg at 59 to 60%. At the
   usual ranges it was a kilogram short in 3 of 12,000 cases. It could search for longer.
7. **A program that writes to the database itself can cheat.** With psql I gave a new row 15 hot days
   and a screening date 45 days off, and the server sold from it. I also moved a merged row's 1,000 kg
   from lost to rejected. No route does either, so keep the database's password to the server.
8. **If a server's date is behind the database's** for more than an hour, its mixes get a bare 500.

NOTES.md's first five questions also stand. Of those, the time zone matters most: where midnight UTC
falls in working hours, two readings in one afternoon count as two hot days.

### Not bugs
- Two mixes that list the same lots in opposite orders can deadlock, which costs a second. With 16
  writers on five lots, 1 request in 1,000 got a 503.
- A supplier or a customer may be just a space, and "Leaves" may be a material beside "leaves".

## 2027-01-09, after corrections and late readings
I read the code and the claims, and ran the server on Postgres, passing days by moving the stored dates
back. I compared 26,000 random requests, 9,500 of them corrections, with a model of my own, and followed
6,300 proposals on some 500 stocks. I tried odd dates and text, strangers and wrong roles, repeats, 12
writers on two servers with kills and retries, and corrections of a mix of 20,000 lots (about 10 s). The
server kept to its rules in all of that, gave no 500, and the books balanced. I didn't try records from
before there were corrections, or an upgrade.

### Bugs
Both are in README.md's steps for putting a sheet right. Each request gets the answer that its own rule
gives, but the steps end in wrong records, with no warning. Each case starts with usual rows (1,000 kg
of scraps and 500 of chips, on day 0) that have a reading of 60 °C on each of days 1 to 4.

1. **Voiding a merge, typing the sheets and merging again can add compost that isn't there.** On day 7,
   weigh two rows at 700 kg each, merge them, and weigh the merged row at 1,380. Then do as README.md
   says for a merge that came first: void it, type days 5 and 6 for both rows, and record it again. The
   row should still hold 1,380 kg, with 1,620 lost, since nothing on the ground has changed. Every step
   was taken, and the row, the forecast and the balance had **2,080 kg held,** with 920 lost.

   The same steps lose work that was done since the merge. Merge on day 7, give the merged row a hot
   reading and a turning on each of days 7 to 9, and then follow them. Both parts have had 9 hot days
   and 3 turnings. The row went from 7 and 3 to **6 and 0,** so it was worse off than if left alone.
2. **The first way to put right an out-of-order sheet can leave a hot day out.** On day 7, type the
   readings for days 6, 5 and 7, in that order, which is just two lines swapped. README.md says to void
   each that went in ahead of an earlier date, which is day 6's alone, and to send it again. The row
   should then have 7 hot days and be ready on day 45. It still had **6, and day 46.** The other five
   orders of three readings come right, and so do all six by README.md's second way.

### For the owner to decide
1. **A reading for the day of a merge counts for both parts, even if it was taken before the merge.**
   Two rows had 14 hot days. On day 15 one read 30 °C, and was merged into the other. On day 17 the
   other's 60 °C for day 15 was typed in. The merged row began curing and was sold on day 45, though half
   of it had been recorded hot on only 14 days. A reading has no time of day, so leaving out a late one
   for that date would cost some merged rows a real hot day.
2. **A merge that's entered before the sheets costs the weekend.** Both rows were hot on days 5 and 6,
   and were merged on day 7. The part's sheet got `row_gone`, and the other's didn't count. That's the
   open question in NOTES.md, and bug 1 is in the way around it.
3. **A correction drops whatever its `instead` leaves out.** Changing day 5's reading from 60 to 61 °C,
   with no `taken_on`, moved it to day 7 and took the row from 7 hot days to 5. A load that was measured
   at 88% moisture went back to 75% in the same way. Both are as documented, but easy to do by mistake.
4. **A turning that's sent with a `taken_on` is taken, and the date is ignored.** Saturday's and Sunday's,
   typed on Monday, each got 200, and made one turning on Monday. The same body in a correction gets 400.

## 2027-01-09, upgrades, the database and the capacity
I read the code and the claims, and tried what the last review didn't, on the built server and Postgres.
- **Upgrades.** Three earlier builds each recorded four yards of random work, and this build read them
  all the same. I then corrected each of the 3,100 old jobs to itself, and voided and restored those that
  I could. Nothing moved, and the only refusal of an unchanged job was the one that NOTES.md gives, for a
  hand's old weighing. With five years of journal, an upgrade took under 3 s while the old copy served.
- **The database.** I ended 145 of its connections during keyed writes, restarted it under a server,
  restored a dump, and changed its time zone and date style. Nothing was lost or doubled.
- **Races.** After 400 races of readings, turnings, weighings, rejections and merges on two servers, each
  row was as its journal makes it.
- **Size.** A mix of 39,000 lots, which nearly fills a body, took 13 s, and so did voiding it. Reads were
  as quick after 3,200 corrections on five years of journal as before.
- **The capacity, against what happens next,** on 1,500 drawn stocks. Each of the 400 times that just the
  capacity arrived before any mixing, the proposals mixed it, within README.md's limit for rounding.
- I also tried misspelled fields, page cursors, keys across accounts, and corrections padded to 1 MB.

### Bugs
I found no new one. The last review's two are still in README.md's steps.

### For the owner to decide
1. **Building the proposal can use up the capacity, though no food has come.** Take in 2,000 kg of scraps,
   2,500 kg of chips at 40% moisture and 500 kg of leaves. The capacity is 2,166 kg. The proposal takes 875
   of chips and all of the leaves, since that weighs least, and once it's built the capacity is **0.** If
   the 2,166 kg were promised and then come, they get `no_mix`, beside 1,625 kg of chips. A mix with 1,200
   of chips and 240 of leaves is in range too, and leaves the capacity at 2,166. Of 480 drawn stocks whose
   food was all proposed, 76 lost over a tenth of their capacity. NOTES.md has both rules, but doesn't say
   that one undoes the other. A proposal that kept the capacity would put more wood in today's row.
2. **The capacity can look healthy while the waiting food has no mix.** With 1,000 kg of scraps at 85%
   and 3,000 kg of chips, it's 4,333 kg, and the proposal is `no_mix`. The figure counts on new scraps to
   make up the wet load's nitrogen, so it isn't "up to". When only 1,000 kg came, 724 kg of the wet load
   was left with no mix. That happened in 10 of 398 stocks where a half or a tenth of the capacity came.
3. **`limited_by` says `dry_material` when more of what's there wouldn't help.** With 100 tonnes of chips
   and nothing else, the capacity for bread at 35% moisture is 0, "limited by" dry material. What it
   lacks is wet food. A manager who goes by that would order more chips.
4. **A row can't be weighed at nothing.** Screen 600 kg and sell 560, and suppose that the rest has dried
   away. A weighing of 0 gets 400, and 40 kg stays on sale. To clear it, at least 1 kg of the loss has to
   be booked as rejected or sold.
5. **Some things leave no record.** A load of 4,321 kg gross and 3,210 tare is kept only as 1,111, so the
   scale's readings can't be checked later. Changing the ranges or a material's analysis adds nothing to
   the journal, though they decide what's called in range.
6. **`/healthz` says `ok` while the database is down,** when the balance gets 503. So it won't do for an
   alarm.
