# Notes

## Open questions
- **When is compost finished?** The spec doesn't say. A row needs 15 days with a reading of 55 °C or
  more and 5 days with a turning, and then cures for 30 days. Does the yard's permit agree?
- **Should a mix that's out of range be refused?** The spec only binds proposals. What the hands
  really mixed is recorded, and the reply says whether it was in range.
- **Should the gate refuse a load when the yard is full?** It doesn't. The capacity is advice, and
  the clerk records what was turned away.
- **Where do rain and hose water go in the books?** The spec's sum has no place for them. So the
  loss is net: a row that gains weight takes back what it had lost, but never more.
- **Which time zone is the yard in?** Days are counted in UTC.

## What must always hold
1. Every kilogram that was received is held, sold, rejected or lost in composting.
2. A proposed mix is within the yard's moisture and carbon ranges, and uses only what's on hand.
3. No kilogram is mixed or sold twice, even if two people try at once or a request is retried.
4. A merged row is only as far along as its least mature part.
5. Fresh waste restarts a row's clock.
6. Nobody is sold compost that hasn't been heated, turned, cured and screened.
7. Only the right staff change the yard's records, and strangers see none of them.
