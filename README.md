# Scraps Into Compost

An HTTP service on Postgres for a compost yard. It weighs loads in, proposes mixes of wet food and dry woody material, follows each row until it's sold, and accounts for every kilogram.

## Running it
    stet build
    export ADMIN_TOKEN=$(openssl rand -hex 16)
    kit/bin/with-database tmp/main &

That serves http://127.0.0.1:8080, on a development database, for which Postgres 14 or later has to be installed. To use a database of your own, set DATABASE_URL and run the program by itself. HOST and PORT say where it listens, and HOSTS lists its public names. Several copies can share a database.

Once it's listening, weigh in a tonne of scraps and some chips, and build a row:

    yard() { path=$1; shift; curl -s "127.0.0.1:8080$path" -H "Authorization: Bearer $ADMIN_TOKEN" "$@"; echo; }
    yard /loads --json '{"supplier": "Rose Hall", "material_id": 1, "gross_kg": 4000, "tare_kg": 3000}'
    yard /loads --json '{"supplier": "Oak & Sons", "material_id": 2, "gross_kg": 3800, "tare_kg": 3000}'
    yard /proposal     # all of the scraps, and 500 kg of the chips
    yard /mixes --json '{"ingredients": [{"lot_id": 1, "kg": 1000}, {"lot_id": 2, "kg": 500}]}'
    yard /rows/1/temperatures --json '{"celsius": 58.5}'
    yard /capacity     # the other 300 kg of chips would do for 600 kg of scraps
    yard /forecast     # ready in 45 days
    yard /balance

## The API
Each load becomes a *lot* in stock, and mixes move lots into *rows*. A row is `heating` until it has had 15 days at 55 °C or more and 5 days with a turning. It's `curing` for 30 days, and then `ready`. Screening makes it `for_sale`, and puts its coarse leftovers back in stock as a lot. An empty row is `gone`.

Everyone with a token may read, except for the accounts, and a manager may do everything but let another manager in. Weights are whole kilograms. A field in brackets is optional.

| Route | Who writes | What it does |
|-|-|-|
| `POST /loads` | clerk | `supplier, material_id, gross_kg, tare_kg, [rejected_kg], [moisture_percent]` |
| `GET /lots`, `/lots/:id` | | The stock, by `[kind]` and `[include_empty]` |
| `GET /lots/:id/needs` | | How much of any one dry material a wet load needs, whether or not it's on hand |
| `POST /lots/:id/rejections` | anyone | `kg, reason` |
| `GET /proposal` | | A `mix` to post, for all waiting food or each `[lot_id]`, and for a new row or `[row_id]` |
| `POST /mixes` | hand | `ingredients`, each with `lot_id, kg`, and `[row_id]` |
| `GET /rows`, `/rows/:id` | | Each row's stage, progress, date and weights, by `[include_empty]` |
| `GET /rows/:id/ingredients` | | Its lots, each with its supplier or the row that it was screened from |
| `POST /rows/:id/temperatures` | hand | `celsius, [taken_on]` |
| `POST /rows/:id/turns` | hand | No body, or `{}`. A turning is for now and takes no date, so any other body gets 400 |
| `POST /rows/:id/weighings` | hand | `kg`. What the row has lost is booked as lost in composting. A hand can't raise a screened row above its `fine_kg`, less what has been sold or rejected since, and gets `heavier_than_screened`. A manager can, for rain or a mistyped screening |
| `POST /rows/:id/rejections` | hand | `kg, reason` |
| `GET /rows/:id/merges` | | The rows that it can be merged with, and the delay that each would cause |
| `POST /rows/:id/merges` | hand | `row_id`, which goes into this row |
| `POST /rows/:id/screening` | hand | `fine_kg, coarse_kg, [trash_kg]` |
| `POST /rows/:id/sales` | clerk | `customer, kg` |
| `GET /capacity` | | How much more food the yard can accept, of `[material_id]`, and what limits that |
| `GET /forecast` | | What's for sale, and when each other row will be ready |
| `GET /balance` | | Kilograms received, held, sold, rejected and lost |
| `GET /journal` | | Who did what and when, by `[lot_id]` or `[row_id]` |
| `POST /journal/:id/corrections` | see below | `reason`, and either `"void": true` or `instead` |
| `GET`, `PATCH /yard` | manager | `ranges` (at first 50 to 60% moisture, and 25 to 35 of carbon to 1 of nitrogen), `max_row_kg, capacity_kg` |
| `GET`, `POST /materials` | manager | `name, kind` (`food` or `woody`), and `analysis` with `moisture_percent, carbon_percent, nitrogen_percent`. The last two are of the dry weight |
| `PATCH /materials/:id` | manager | `analysis`. The four that a yard starts with are typical figures, so put in your lab's |
| `GET`, `POST /accounts` | manager | `name, role` (`clerk`, `hand` or `manager`). Only account 1 may add a manager |
| `POST`, `DELETE /accounts/:id/token` | manager | Gives out a new token, or ends the current one. Only account 1 may give out another manager's |

Lots, rows, ingredients, materials, accounts and the journal come in pages: pass a reply's `next` as `after`. A refusal by the yard's rules is a 409 with a `code`, such as `not_on_hand` or `no_mix`. Send an `Idempotency-Key` header with a write, and a retry within a day won't do it twice. NOTES.md has the finer rules.

### Typing in a sheet of temperatures
Give each reading its `taken_on`, which may be today or up to 7 days before. Anything else gets 400, and with none it's today.

    yard /rows/1/temperatures --json '{"celsius": 58.5, "taken_on": "2027-03-06"}'

At 55 °C or more it's a hot day, if that date is after the day that the row's clock started and after the last hot day that counted. So **type each sheet in date order, and before today's readings.** A forecast that had slipped can then come back. A reading that doesn't count is still taken, and turnings that are already recorded aren't counted afresh. In the journal, `at` is when a reading was entered, and `taken_on` is there if it was sent. Without it, the reading is for the day of `at`.

**To put right a sheet that was typed out of order,** correct its entries into date order. A hand can if they typed them all today, and a manager at any time. Don't once the compost has been screened, since there's nothing left to gain.
1. List the row's readings of 55 °C or more in the order of `GET /journal?row_id=1`, as they now stand. Include those that were sent with no `taken_on`.
2. Leave out any that's dated on or before the day of a mix or a merge that's listed before it.
3. Give the first entry the earliest of those readings as its `instead`, with both `celsius` and `taken_on`. Give the second the next, and so on to the end, skipping any that's already right.

**Type the sheets before you merge rows.** The row that goes takes no more readings. And a reading from before a merge says nothing of that part, so it only counts while each part that has come in since has more hot days than the merged row.

A reading has no time of day. So one that's dated a merge's day, but first entered on a later day, is from before the merge, which may cost a real hot day. **One that's entered after the merge on the same day counts for the whole row, even if it was taken before,** so enter that day's readings first. Readings that were recorded before the upgrade to this rule keep the old one, also in corrections: any for a merge's day is of the whole row.

**If the merge came before the sheets,** look in `GET /journal?row_id=1` for what the merged row has had since. If that's nothing, or only readings for days before the merge, and the row is within `max_row_kg`:
1. Have a manager void the merge.
2. Type each row's sheet. If the merged row's own readings for later days are waiting too, give those to both rows.
3. Record the merge again.

**Otherwise leave the merge alone, and lose those readings.** Voiding it would give any later weighing, turning or reading to just one part, which makes the weight wrong or loses days that had counted.

### Correcting a job
Name any of the job's entries in the journal, and either void it, or send the whole body that its own route should have had. That's `{}` for a turning, and a `row_id` has to be as it was. For a reading's `taken_on`, "today" is the day that it was first entered, so leaving that out makes it count for that day.

    yard /journal/2/corrections --json '{"reason": "misread the scale", "instead":
      {"supplier": "Oak & Sons", "material_id": 2, "gross_kg": 3700, "tare_kg": 3000}}'
    yard /journal/5/corrections --json '{"reason": "wrong row", "void": true}'

The yard becomes what it would be if the job had been recorded that way, with all later work on its own dates. The reply has the correction's `id`, and the `lots` and `rows` that now look different. A job can be corrected again, even a void one, and the latest correction counts.
- **What differs.** Ids stay, so a lot or a row that now never came about is left with every weight zero, and a screening that first gains leftovers makes a new lot. A corrected load takes its material's present analysis. `max_row_kg` is taken as 1,000,000. A corrected weighing counts as a manager's.
- **Refusals.** A job that would have been refused at the time gets that refusal. If a later one would have been, it's 409 `later_work`, whose `entry_id` is the first entry of the earliest such job. Correct that one first.
- **Who.** A manager may correct any job. A clerk may correct their own loads and sales, and a hand their own temperatures and turnings, on the day that they recorded them, whatever a reading's `taken_on`, unless a manager has corrected them.
- **The journal** keeps each entry as it was first recorded, and adds `corrected_by`. A correction is listed as `corrected`, under each lot and row that its job has named, with its reason as the `note`, `corrects`, and `void` or `instead`. For a load, `was` has the supplier, material and analysis that it replaced.
- **Time.** With five years of journal, most corrections take under 0.1 s. One of a mix of thousands of lots takes about as long as recording it did, which is a second or more for 4,000.

If you're upgrading, stop the older copies of the server before the first correction or `taken_on`, since they may go by the entries that a correction replaces, by the day that a reading was entered, or by the old rule for a merge's day. They won't start on the database again.

### When a manager leaves
End their token, and **replace the clerks' and hands' tokens,** since the manager could have kept any that they gave out. Earlier versions let any manager take any account's token. So if you're upgrading, check the list of managers once, and replace or end each one's token, including account 1's.

### Food that needs several rows
Build each proposal in turn, until there's `no_mix`. If nothing else changes, that mixes as much of the food that you asked for as one mix could if a row had no limit, and takes at most one row more than that mix's weight needs. It's the same with `lot_id`, or if you first top up a row with `row_id`.

Whole kilograms can leave some food over. **The limit is 3 kg for each proposal that's built,** and it's usually under 1. Two cases are beyond that:
- **Food that only just has a mix,** such as scraps at 77% moisture with nothing but chips, which is at the top of both ranges at once. About 1 drawn stock in 1,000 went over 3 kg for that reason. The limit then grows by the food that the one mix would lose if its moisture range were narrower, at each end, by half a kilogram of water in a row. What was left has mostly been some tens of kilograms, and at worst a few hundred.
- **Tiny rows.** A row may fall a kilogram or two short, so a hundred or more rows of a few hundred kilograms can need more than one extra. In a row of 100 kg or so, whole kilograms may make no mix at all.

### Keeping the capacity
A proposal mixes the most food, then leaves the most capacity for material 1, and then takes the least wood. So if the mix with the least wood would lower the capacity, the same food gets the dry material that leaves the most, as long as that's over 3 kg more. That mix is heavier, and may take another row. **If all the waiting food has material 1's present analysis, following the proposals keeps the capacity, beyond rounding.** It's the same with `lot_id` or `row_id`. The limits are:
- **Rounding** usually costs 3 kg or less for each proposal that's built. It costs more if the stock only just has a mix, as with chips at about 40% moisture and few leaves, where a kilogram of leaves can be worth tens of capacity. The limit is then what 5 kg of each dry lot is worth, for each proposal, though about 1 in 6,000 such stocks went over that. The loss has mostly been some tens of kilograms or less, and at worst about two hundred.
- **Other food,** including scraps with a measured moisture, can lower the capacity, even to 0. The capacity supposes that it shares a mix with the new scraps, where each makes up for the other, and a proposal doesn't wait for those. A proposal leaves no less than the one with the least wood would. Over several rows, about 1 drawn stock in 10,000 still ended lower than if each had had the least wood, by 22 kg at worst.
- **The capacity for any other material** isn't looked after. Nor is a capacity of 0, as when some waiting food can't be mixed at all.

## What's proved, checked and tested
The proofs are of the rules in src/compost/. It's only tested that a route loads the right records, gives the rules the right dates, and saves all of a job or none of it. Moisture and carbon go by the analyses that were entered.

Proved, of each job as it's recorded. A correction can undo any of them, and so can move a row's weights or its date either way.
- Each lot's and each row's kilograms add up, and no more can be mixed, rejected or sold than it holds. A lot or a row that refuses a job is left as it was.
- A row gains a hot day only from a reading of 55 °C or more, up to 15. The reading has to be for a day after the clock started, and after the last hot day that counted, so no day counts twice.
- A reading can only be for the day that it's entered, or one of the 7 before.
- A turning counts at most once a day, up to 5. It doesn't count on the day that the clock starts, or before the row has a hot day.
- A reading or a turning changes no weight, and neither changes the other's count.
- Waiting, a turning or a reading for today never makes a row's forecast sooner. A late reading never makes it later, and can only win back days that were lost while it waited to be entered.
- Mixing anything into a row restarts its clock. Weighing, rejecting, screening and selling leave its progress as it was.
- A merged row has the fewer of its parts' hot days and the fewer of their turnings, and is ready on the later of their dates. That no day counts twice across a merge is only tested.
- A late reading for the day of a merge, or an earlier one, can't give the row more hot days than the part that came in. Finding such parts is only tested, and so is telling a late reading from one that's entered on its day or has the old rule.
- Only a screened row is sold from, and only a ready one is screened. A ready row has 15 hot days and 5 turnings counted, is at least 45 days from the start of its clock, and has cured for 30.
- A weighing or a screening can't add more to a row than it had lost.
- Only a weighing can raise a screened row. A hand's can't raise it above the fine weight, less what has been sold or rejected since, and one that doesn't raise it is always taken. Telling a hand from a manager, and reading the fine weight and those rejections from the journal, are only tested.
- A load is told the least weight of a dry material that brings it into range, and is only told that none would when that's so. That's for the material's usual analysis, which a lot on hand may not have.

Proved, of a correction, which works lots and rows out again from their jobs:
- A lot refuses it if some would have been used before it came, or more used than came, and for no other reason. Otherwise the lot holds what came, less what was used.
- Between them, the rows account for every kilogram that was mixed, and what they've sold is the sum of the sales.
- No row is screened before it's ready, or sold from before it's screened.

The rest of a correction is only tested. That includes finding the jobs that it affects, counting the hot days and turnings again, holding a hand's later weighing to the screening, and that the rows take every correction that they should.

Checked on every call, by an exact check of the mix that the search finds. It's proved that the check is right, that it can't be skipped, and that these follow from it. It isn't proved that any mix is found.
- A proposal's lot ids and weights are within the ranges, the stock and the row's limit. It names no lot twice, and has some of the food that was asked for and no other. `food_left_kg` is the rest of that food. For an existing row, it's what is added that's in range, and not the whole row.
- If the yard is told that it can accept some food, then there's a mix in range of that food, all the food that's waiting, and dry material that's on hand. That mix may need several rows.

Checked by Postgres at every commit, whichever route or program makes it:
- The lots and the rows balance.
- Outside a correction, a row that gets an ingredient starts again from today, or from yesterday in the first hour after midnight. A merged row isn't ahead of either part. Otherwise a row's date never comes sooner than if no more days were missed after those that have counted, and its counts go up by one at a time. A correction is only let off these for the rows and ingredients that it marks, in its own transaction.
- A screened row has all of its hot days and turnings, and is dated after its curing. Postgres doesn't check that a counted day had a hot reading or a turning, or that those dates have come yet.
- Only a reading has a `taken_on`, which is the day that it was first entered or one of the 7 before.
- No journal entry or correction is edited or deleted, only a correction changes what counts, and each sale's entry names a customer.
- The journal's kilograms, as corrected, equal what each lot received, mixed and rejected, and what each row holds, sold and rejected. For a row that has taken in another, it only checks that the rejections are at least its own.

Only tested:
- That following the proposals mixes as much as one mix could, within the limits above, and takes the oldest of like lots first. That's tried on drawn stocks of up to 200 loads, in rows of 500 to 8,000 kg.
- That following the proposals keeps the capacity, within the limits above, and that a proposal only takes more wood for more capacity. That's tried on drawn stocks of a few lots. With one lot each of chips and leaves, the capacity and the wood are compared with a plain search.
- That the search finds the mix with the most food and then the least wood, when one row will do and there's no capacity to keep, and that the capacity is the most possible. With generated materials and ranges, both are compared with every possible mix of a few kilograms. For tonnes, they have to do as well as a mix that's known to exist, and thousands of lots as well in one order as in another. NOTES.md says when the search can miss.
- That however late readings, merges and fresh waste are ordered, a row has no more hot days than any batch in it really had.
- The routes and the reports. In 32 runs of random work over some months, with sheets that are typed late and out of order, the refusals, rows, lots, proposals, merge options, balance and forecast are compared with a plain ledger. The capacity's route has only fixed cases.
- Corrections. In 32 more runs, jobs of every kind are corrected and voided at random among other work, and the refusals, replies, rows, lots, ingredients, balance and forecast are compared with a ledger that does every job again. What the journal shows, who may correct, and records from before there were corrections have fixed cases. A script times corrections and late readings on 290,000 entries.
- Who may call what, that only account 1 can let another manager in, and that no route writes for a token that was ended while its request was on the way.
- That the steps above for putting readings right change no weight and set no row back. A test follows them on drawn histories.
- That generated requests get no 500 and leave a balance that adds up.
- That each of the checks in Postgres refuses a bad write.
- That races, retries, crashes and lost replies neither lose nor double anything. A script also runs two real servers on two stocks of 8,000 lots, in one of which the proposal has to keep the capacity.
