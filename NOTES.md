# Notes

## What must always hold
1. Every kilogram that was received is held, sold, rejected or lost in composting, whatever is corrected.
2. A proposed mix is within the yard's moisture and carbon ranges, and uses only what's on hand.
3. No kilogram is used twice, even if two people try to mix or sell it at once, a request is retried with
   its key, or a job is corrected.
4. A merged row is only as far along as its least mature part. So a late reading never gives a hot day to
   a part that may have been merged in after it was taken. Readings from before that rule keep the one
   that they had.
5. Fresh waste restarts a row's clock.
6. No compost is screened before it has been heated, turned and cured, or sold before it has been
   screened, whatever is corrected.
7. No hand can put more of a row on sale than came off the screen.
8. No day counts twice for a row, and no day counts before it has come.
9. Only the right staff change the yard's records, and strangers see none of them. Only account 1 can let
   another person in as a manager.
10. The journal hides nothing. Its entries are never changed or removed, so it shows what was first
    recorded, who corrected it and why, and both when a reading was taken and when it was entered. Its
    kilograms, as corrected, are those in the books.
11. After any corrections, the yard is exactly as if the right jobs had been recorded in the first place.
12. README.md's steps for putting readings right never change a weight, or leave a row further behind.
13. The size of the rows doesn't decide how much food gets mixed, beyond rounding.
14. If only usual scraps are waiting, following the proposals keeps the capacity, beyond rounding.

## Other rules
- Days are counted in UTC. If its midnight falls in working hours, two readings in one afternoon count
  as two hot days.
- A cold day doesn't undo a row's hot ones.
- Work is dated when it's recorded, and keeps that date and its place in the order if it's corrected.
- A bad `taken_on` gets 400 before the row is looked at. A row that's gone takes no reading, even for a
  day when it was there.
- In a merge, the part with more hot days is wound back by a day for each that it loses. The merged
  row's last hot day is then the later of the two parts'.
- Which rule for merges a reading has goes by when it was first recorded, even if a correction later
  gives it another date.
- A correction is listed under each lot that its job had named by then, and not under one that only a
  later correction names.
- A correction can't move a job to another row, nor a rejection to another lot. Void the job, and record
  it again.
- A correction is checked in this order: its own fields (400), the entry (404, or 400 for a correction's),
  who is asking (403), `instead`, the job at its time, and later work. `"void": false` and a null count
  as left out. One that changes nothing is still taken, and is in the journal.
- In a corrected mix, a lot that doesn't exist gets 404, and one that's void or came later is
  `not_on_hand`.
- A row that now never came about is `gone`, with the date of its void mix. A job on it is refused as on
  any empty row.
- A corrected mix keeps its place among its row's ingredients, and each of its lots keeps its id there.
- Leftovers that a correction first gives a screening have the screening's time, and the present analysis
  of coarse leftovers. They have a new id, so a proposal takes them as the newest lot. If a void screening
  is done again, its leftovers are another lot.
- Work from before there were corrections is dated by its time in the journal, which is the database's.
  If the server's clock was then on the other side of midnight, a correction counts it a day out.
- A hand's weighing from before they were held to the screening may be over it. If so, it's `later_work`
  for any earlier job on that row, until a manager has corrected it, which can be to the same weight.
- Loss is net. A row that gains weight, as from rain, takes back what it had lost, but never more.
- A recorded mix that's out of range is kept, and the reply flags it.
- Any two unscreened rows may be merged, if together they're within `max_row_kg`.
- A row can't be screened in two goes. A screened row can't be fed or merged, and a row with nothing
  left in it can't be used again.
- A screening's total counts as a weighing. Its trash is rejected, and its coarse part isn't counted
  as received a second time.
- What's turned away at the gate counts as received and as rejected.
- A lot keeps the analysis that its material had on arrival, and doesn't shrink in stock.
- Of mixes with equally little wood, a proposal has the least coarse leftovers, so it's usually at the edge
  of a range. It reserves nothing.
- If the row's limit would keep some food out, or cost capacity, the proposal is a share of the mix that's
  planned with no limit. It has its share of each analysis that's 1% or more of that mix, and mostly all
  or none of the others. It may leave the row some tens of kilograms short of full, where that rounds
  better.
- The capacity is advice. The gate doesn't refuse a load, and the clerk records what was turned away.
- Capacity supposes that the waiting food and the new food share the dry stock in the best way. It's
  zero if the waiting food couldn't all be mixed, even with new food. Everything on the site takes up
  space.
- A forecast supposes that no hot day or turning is missed from now on, so a neglected row's date slips.
- A server's clock mustn't be more than an hour behind the database's, or mixes fail after midnight.
- Someone who has the database's password can get around the yard's rules, so keep it to the server.
- A name, supplier, customer or reason that's only white space gets 400. That includes Unicode's spaces
  and zero-width characters. Any other is kept as it was sent.
- One entered weight is at most 1,000,000 kg, and a temperature is from -60 to 100 °C.
- Once a token is removed or replaced, a write that was still on its way is refused. One that the
  database is already working on may finish, as if it had come first.
- ADMIN_TOKEN still works after account 1's own token is removed.
