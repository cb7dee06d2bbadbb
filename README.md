# Scraps Into Compost

This is an HTTP service for a compost yard, and it keeps its records in Postgres. The yard takes in food waste, mixes it with wood chips and leaves, and lets the mix rot in long rows until it can be sold as compost.

A clerk uses the service to weigh loads in and to record sales. The yard hands ask it what to mix, and record their work on each row. A manager sees how much more waste the yard can accept, when each row will be ready, and where every kilogram has gone.

## From a load to a sale
You need Stet, curl, and Postgres 14 or later. These commands build the server and start it at http://127.0.0.1:8080, on a development database. The last one waits until it's listening.

    stet build
    export ADMIN_TOKEN=$(openssl rand -hex 16)
    kit/bin/with-database tmp/main &
    curl -s --retry 30 --retry-connrefused --retry-delay 1 127.0.0.1:8080/healthz

ADMIN_TOKEN signs you in as account 1, a manager, who may do every job. The rest of this page sends it with the following function, and supposes that the database is new.

    yard() { route=$1; shift; curl -s "127.0.0.1:8080$route" -H "Authorization: Bearer $ADMIN_TOKEN" "$@"; echo; }

**1. Weigh the loads in.** Each load becomes a *lot* in stock. Material 1 is food scraps and material 2 is wood chips, so this takes in 1,000 kg of scraps and 800 kg of chips.

    yard /loads --json '{"supplier": "Rose Hall", "material_id": 1, "gross_kg": 4000, "tare_kg": 3000}'
    yard /loads --json '{"supplier": "Oak & Sons", "material_id": 2, "gross_kg": 3800, "tare_kg": 3000}'

**2. Mix a row.** The *proposal* says what to mix, which here is all of the scraps and 500 kg of the chips. Recording that mix builds row 1 and starts its clock.

    yard /proposal
    yard /mixes --json '{"ingredients": [{"lot_id": 1, "kg": 1000}, {"lot_id": 2, "kg": 500}]}'

**3. Tend the row.** It's `heating` until it has had 15 *hot days*, with a reading of 55 °C or more, and 5 days with a turning. Nothing counts on the day that its clock starts, so this reading and this turning are only recorded. A weighing books what the row has lost in composting.

    yard /rows/1/temperatures --json '{"celsius": 58.5}'
    yard /rows/1/turns -X POST
    yard /rows/1/weighings --json '{"kg": 1450}'

**4. See how the yard stands.** The *capacity* is how much more food it can accept, and the other 300 kg of chips would do for 600 kg of scraps. The forecast has the row ready in 45 days. The balance shows that of the 1,800 kg received, 1,750 are held and 50 are lost.

    yard /capacity
    yard /forecast
    yard /balance

**5. Screen the row and sell it.** After heating, a row is `curing` for 30 days, and then it's `ready`. Screening makes its fine part `for_sale`, and puts its coarse leftovers back in stock as a new lot. Once it's empty, it's `gone`. These two commands only work on a ready row, so on the first day they're refused with `not_ready` and `not_screened`.

    yard /rows/1/screening --json '{"fine_kg": 600, "coarse_kg": 200, "trash_kg": 10}'
    yard /rows/1/sales --json '{"customer": "Elm Farm", "kg": 600}'

To use a database of your own, set DATABASE_URL and run tmp/main by itself. HOST and PORT say where it listens, and HOSTS lists its public names. Several copies can share a database.

## The API
Everyone with a token may read everything but the accounts, which are for managers. A manager may also do any clerk's or hand's job. Weights are whole kilograms, and a field in brackets is optional.

| Route | Who writes | What it does |
|-|-|-|
| `POST /loads` | clerk | Records a load's `supplier, material_id, gross_kg, tare_kg, [rejected_kg], [moisture_percent]`. |
| `GET /lots`, `/lots/:id` | | Shows the stock, filtered by `[kind]` and `[include_empty]`. |
| `GET /lots/:id/needs` | | Says how much of any one dry material a wet load needs, whether or not that's on hand. |
| `POST /lots/:id/rejections` | anyone | Throws out `kg` of a lot, for a `reason`. |
| `GET /proposal` | | Proposes a `mix` to post. It's for all the waiting food, or for each `[lot_id]`, and for a new row, or for `[row_id]`. |
| `POST /mixes` | hand | Puts `ingredients`, each with a `lot_id` and `kg`, into a new row or `[row_id]`. |
| `GET /rows`, `/rows/:id` | | Shows each row's stage, progress, date and weights. The list takes `[include_empty]`. |
| `GET /rows/:id/ingredients` | | Lists a row's lots, each with its supplier or the row that it was screened from. |
| `POST /rows/:id/temperatures` | hand | Records a reading of `celsius`, for today or for `[taken_on]`. |
| `POST /rows/:id/turns` | hand | Records a turning. It can't be given a date, and any body but none or `{}` gets 400. |
| `POST /rows/:id/weighings` | hand | Records that the row weighs `kg`. A hand who would raise a screened row above its `fine_kg`, less what has been sold or rejected since, gets `heavier_than_screened`. A manager may do that, to allow for rain or a mistyped screening. |
| `POST /rows/:id/rejections` | hand | Throws out `kg` of a row, for a `reason`. |
| `GET /rows/:id/merges` | | Lists the rows that this one can be merged with, and the delay that each would cause. |
| `POST /rows/:id/merges` | hand | Merges `row_id` into this row. |
| `POST /rows/:id/screening` | hand | Records the `fine_kg, coarse_kg, [trash_kg]` that came off the screen. |
| `POST /rows/:id/sales` | clerk | Sells `kg` to a `customer`. |
| `GET /capacity` | | Says how much more of material 1, or of `[material_id]`, the yard can accept, and what limits that. |
| `GET /forecast` | | Shows what's for sale, and when each other row will be ready. |
| `GET /balance` | | Shows the kilograms received, held, sold, rejected and lost. |
| `GET /journal` | | Lists who did what and when, filtered by `[lot_id]` or `[row_id]`. |
| `POST /journal/:id/corrections` | see below | Corrects a job. It takes a `reason`, and either `"void": true` or `instead`. |
| `GET`, `PATCH /yard` | manager | Shows or sets `max_row_kg`, the site's `capacity_kg`, and the `ranges` for a mix. Those start at 50 to 60% moisture, and 25 to 35 parts of carbon to 1 of nitrogen. |
| `GET`, `POST /materials` | manager | Lists or adds materials. Each has a `name`, a `kind` (`food` or `woody`), and an `analysis` with `moisture_percent, carbon_percent, nitrogen_percent`. The last two are shares of the dry weight. |
| `PATCH /materials/:id` | manager | Changes a material's `analysis`. The four that a yard starts with have typical figures, so put in your lab's. |
| `GET`, `POST /accounts` | manager | Lists or adds accounts, each with a `name` and a `role` (`clerk`, `hand` or `manager`). Only account 1 may add a manager. |
| `POST`, `DELETE /accounts/:id/token` | manager | Gives out a new token, or ends the current one. Only account 1 may give out another manager's. |

Lots, rows, ingredients, materials, accounts and the journal come in pages. To get the next page, pass a reply's `next` as `after`. When the yard's rules refuse something, the reply is a 409 with a `code`, such as `not_on_hand` or `no_mix`. If you send an `Idempotency-Key` header with a write, a retry within a day won't do it twice. Without one, a repeated sale or mix is booked again. NOTES.md has the finer rules.

When a manager leaves, end their token, and **replace the clerks' and hands' tokens too,** since the manager could have kept any that they gave out.

### How a proposal is chosen
A proposal mixes the most food, then leaves the most capacity for material 1, and then takes the least wood. So if the mix with the least wood would lower the capacity, the same food gets the dry material that leaves the most, as long as that's over 3 kg more. That mix is heavier, and may take another row.

If the food needs several rows, build each proposal in turn until you get `no_mix`. As long as nothing else changes, these two things then hold, within the [limits](#limits) below. They also hold if you ask by `lot_id`, or first top up a row by `row_id`.
- You mix as much of the food as one mix could if a row had no limit, and take at most one row more than that mix's weight needs.
- If all the waiting food has material 1's present analysis, you keep the capacity.

### Correcting a job
To correct a job, name any of its entries in the journal. Either void it, or send as `instead` the whole body that its own route should have had. For a turning that's `{}`, and a `row_id` has to be as it was. In the example above, entry 2 is the load of chips, and entry 7 is the weighing.

    yard /journal/2/corrections --json '{"reason": "misread the scale", "instead":
      {"supplier": "Oak & Sons", "material_id": 2, "gross_kg": 3700, "tare_kg": 3000}}'
    yard /journal/7/corrections --json '{"reason": "wrong row", "void": true}'

The yard becomes what it would be if the job had been recorded that way, with all later work on its own dates. The reply has the correction's `id`, and the `lots` and `rows` that now look different. A job can be corrected again, even if it's void, and the latest correction counts.

A manager may correct any job. A clerk may correct their own loads and sales, and a hand their own readings and turnings, but only on the day that they recorded them, whatever a reading's `taken_on`, and not once a manager has corrected them.

If the job would have been refused at the time, the correction gets that refusal. If a later job would have been, it gets 409 `later_work`, whose `entry_id` is the first entry of the earliest such job. Correct that one first.

A corrected job differs from one that was recorded rightly in these ways:
- Ids stay. So a lot or a row that now never came about is left with every weight zero, and a screening that first gains leftovers makes a new lot.
- A corrected load takes its material's present analysis.
- A corrected weighing counts as a manager's.
- `max_row_kg` is taken to be 1,000,000.

The journal keeps each entry as it was first recorded, and adds `corrected_by`. It lists the correction as `corrected`, under each lot and row that the job has named. That entry has the reason as its `note`, the job as `corrects`, and either `void` or `instead`. For a load, `was` has the supplier, material and analysis that it replaced.

## Readings that are entered late
To type in a sheet of temperatures, give each reading its `taken_on`. That's a date in UTC, which may be today or up to 7 days before, and any other gets 400. This sends today's.

    yard /rows/1/temperatures --json "{\"celsius\": 58.5, \"taken_on\": \"$(date -u +%F)\"}"

A reading of 55 °C or more is a hot day if its date is after the day that the row's clock started, and after the last hot day that counted. So **type each sheet in date order, and before today's readings.** A forecast that had slipped can then come back. A reading that doesn't count is still recorded, and turnings that are already recorded aren't counted afresh.

In the journal, `at` is when a reading was entered, and `taken_on` is there if it was sent. A reading without one is for the day that it was first entered. A correction's `taken_on` may be that day or up to 7 days before, and leaving it out makes the reading count for that day.

**Type the sheets before you merge rows, including that day's readings.** The row that goes into the other takes no more readings. And a reading from before a merge says nothing of the part that came in, so it only counts while each part that has come in since has more hot days than the merged row.

### If a sheet was typed out of order
Correct its entries into date order. A hand can do that if they typed them all today, and a manager can at any time. Don't do it once the compost has been screened, since there's nothing left to gain.
1. List the row's readings of 55 °C or more in the order of `GET /journal?row_id=1`, as they now stand. Include those that were sent with no `taken_on`.
2. Leave out any that's dated on or before the day of a mix or a merge that's listed before it.
3. Give the first entry the earliest of those readings as its `instead`, with both `celsius` and `taken_on`. Give the second the next, and so on to the end, skipping any that's already right.

### If a merge came before the sheets
Look in `GET /journal?row_id=1` for what the merged row has had since. If that's nothing, or only readings for days before the merge, and the row is within `max_row_kg`, take these steps.
1. Have a manager void the merge.
2. Type each row's sheet. If the merged row's own readings for later days are waiting too, give those to both rows.
3. Record the merge again.

**Otherwise leave the merge alone, and lose those readings.** Voiding it would give any later weighing, turning or reading to just one part, which makes the weight wrong or loses days that had counted.

## Limits
### Proposals
- **Whole kilograms can leave some food over.** The limit is 3 kg for each proposal that's built, and it's usually under 1. The next two cases go beyond that.
- **Some food only just has a mix.** Scraps at 77% moisture with nothing but chips, for example, are at the top of both ranges at once. About 1 drawn stock in 1,000 went over 3 kg for that reason. The limit then grows by the food that one unlimited mix would lose if its moisture range were narrower, at each end, by half a kilogram of water in a row. What was left has mostly been some tens of kilograms, and at worst a few hundred.
- **Tiny rows fit badly.** A row may fall a kilogram or two short, so a hundred or more rows of a few hundred kilograms can need more than one extra row. In a row of 100 kg or so, whole kilograms may make no mix at all.
- **The search is bounded, so it can miss the best mix, or the only one.** That has been seen with a few hundred kilograms or less in a moisture range under half a percent wide, and in any range with a few kilograms of food among hundreds of different lots.

### The capacity
- **Rounding lowers it,** usually by 3 kg or less for each proposal that's built. It costs more if the stock only just has a mix, as with chips at about 40% moisture and few leaves, where a kilogram of leaves can be worth tens of kilograms of capacity. The limit for each proposal is then what 5 kg of each dry lot is worth, though about 1 in 6,000 such stocks went over that. The loss has mostly been some tens of kilograms or less, and at worst about two hundred.
- **Mixing other food can lower it, even to 0.** That includes scraps with a measured moisture. The capacity supposes that such food shares a mix with the new scraps, where each makes up for the other, but a proposal doesn't wait for those. A proposal still leaves no less than the one with the least wood would. Over several rows, about 1 drawn stock in 10,000 ended lower than if each had had the least wood, by 22 kg at worst.
- **Proposals only look after the capacity for material 1.** They don't look after a capacity of 0 either, as when some waiting food can't be mixed at all.
- **It can look healthy while the waiting food has no mix.** With 1,000 kg of scraps at 85% moisture and 3,000 kg of chips, the capacity is 4,333 kg and the proposal gets `no_mix`. The figure counts on the new scraps to make up the wet load's nitrogen, so it doesn't mean "up to". If only 1,000 kg come, 724 kg of the wet load is left with no mix.
- **`limited_by` says `dry_material` whenever space isn't the limit,** even if more dry material wouldn't help. With 100 tonnes of chips and nothing else, the capacity for bread at 35% moisture is 0, and what's lacking is wet food.

### The records
- **A reading has no time of day.** One that's dated a merge's day, but first entered on a later day, is taken to be from before the merge, which may cost a real hot day. One that's entered after the merge on the same day counts for the whole row, even if it was taken before.
- **A row can't be weighed at nothing.** A weighing of 0 gets 400. So if the last of a row has dried away, at least 1 kg of that loss has to be booked as rejected or sold.
- **Some things leave no record.** A load is kept by its net weight, so its gross and tare can't be checked later. Changing the ranges or a material's analysis adds nothing to the journal, though they decide what's called in range.

### The server
- **Many writers on the same lots can get a 503,** as when mixes list those lots in different orders. Send such a request again, with the same `Idempotency-Key`.
- **`/healthz` says `ok` while the database is down,** when other routes get 503. So it won't do for an alarm.
- **Correcting a very large mix is slow.** It takes about as long as recording the mix did, which is a second or more for 4,000 lots. Most corrections take under 0.1 s, even with five years of journal.

## Upgrading
The server brings the database up to date when it starts. If you're coming from an earlier version, there are three things to know.
- **Stop the older copies of the server before the first correction or `taken_on`.** They may go by the entries that a correction replaces, by the day that a reading was entered, or by the old rule for a merge's day. They won't start on the database again.
- **Readings that were recorded under that old rule keep it,** also in corrections. By that rule, any reading for the day of a merge is of the whole row.
- **Check the list of managers once, and replace or end each one's token,** including account 1's. Earlier versions let any manager take any account's token.

## What's proved, checked and tested
`stet prove` proves the claims in the code for every input, and `stet test --scripts` runs the tests.

### What's proved
The proofs are of the rules in src/compost/. It's only tested that a route loads the right records, gives the rules the right dates, and saves all of a job or none of it. Moisture and carbon go by the analyses that were entered.

These are proved of each job as it's recorded. A correction can undo any job, and so can move a row's weights or its date either way.
- Each lot's and each row's kilograms add up, and no more can be mixed, rejected or sold than it holds. A lot or a row that refuses a job is left as it was.
- A row gains a hot day only from a reading of 55 °C or more, up to 15. The reading has to be for a day after the clock started, and after the last hot day that counted, so no day counts twice.
- A reading can only be for the day that it's entered, or one of the 7 before.
- A turning counts at most once a day, up to 5. It doesn't count on the day that the clock starts, or before the row has a hot day.
- A reading or a turning changes no weight, and neither changes the other's count.
- Waiting, a turning or a reading for today never makes a row's forecast sooner. A late reading never makes it later, and can only win back days that were lost while it waited to be entered.
- Mixing anything into a row restarts its clock. Weighing, rejecting, screening and selling leave its progress as it was.
- A merged row has the fewer of its parts' hot days and the fewer of their turnings, and is ready on the later of their dates. That no day counts twice across a merge is only tested.
- A late reading for the day of a merge, or an earlier one, can't give the row more hot days than the part that came in. Under the old rule, that only holds for an earlier day. Finding a row's parts, and which rule a reading has, is only tested.
- Only a screened row is sold from, and only a ready one is screened. A ready row has 15 hot days and 5 turnings counted, is at least 45 days from the start of its clock, and has cured for 30.
- A weighing or a screening can't add more to a row than it had lost.
- Only a weighing can raise a screened row's weight. A hand's weighing can't raise it above the fine weight, less what has been sold or rejected since, and one that doesn't raise it is always taken. Telling a hand from a manager, and reading the fine weight and those rejections from the journal, are only tested.
- The weight of a dry material that a load is said to need is the least that brings it into range, and it's only said that none would when that's so. That goes by the material's usual analysis, which a lot on hand may not have.

A correction works lots and rows out again from their jobs, and these are proved of that.
- A lot refuses the correction if some of it would have been used before it came, or more used than came, and for no other reason. Otherwise the lot holds what came, less what was used.
- Between them, the rows account for every kilogram that was mixed, and what they've sold is the sum of the sales.
- No row is screened before it's ready, or sold from before it's screened.

The rest of a correction is only tested. That includes finding the jobs that it affects, counting the hot days and turnings again, holding a hand's later weighing to the screening, and that the rows take every correction that they should.

### What's checked as it runs
The search for a mix isn't proved, and nor is it proved that any mix is found. Instead, each mix that it finds goes through an exact check on every call. It's proved that the check is right, that it can't be skipped, and that these follow from it.
- A proposal's lots and weights are within the ranges, the stock and the row's limit. It names no lot twice, and has some of the food that was asked for and no other. `food_left_kg` is the rest of that food. For an existing row, it's what is added that's in range, and not the whole row.
- If the yard is told that it can accept some food, then there's a mix in range of that food, all the food that's waiting, and dry material that's on hand. That mix may need several rows.

Postgres checks these at every commit, whichever route or program makes it.
- The lots and the rows balance.
- Outside a correction, a row that gets an ingredient starts again from today, or from yesterday in the first hour after midnight. A merged row isn't ahead of either part. Otherwise a row's counts go up by one at a time, and its date never comes sooner than if no more days were missed after those that have counted. A correction is only let off these for the rows and ingredients that it marks, in its own transaction.
- A screened row has all of its hot days and turnings, and is dated after its curing. Postgres doesn't check that a counted day had a hot reading or a turning, or that those dates have come yet.
- Only a reading has a `taken_on`, which is the day that it was first entered or one of the 7 before.
- No journal entry or correction is edited or deleted, only a correction changes what counts, and each sale's entry names a customer.
- The journal's kilograms, as corrected, equal what each lot received, mixed and rejected, and what each row holds, sold and rejected. For a row that has taken in another, Postgres only checks that the rejections are at least its own.

### What's only tested
- Following the proposals mixes as much as one mix could, within the limits above, and takes the oldest of like lots first. That's tried on drawn stocks of up to 200 loads, in rows of 500 to 8,000 kg.
- Following the proposals keeps the capacity, within the limits above, and a proposal only takes more wood for more capacity. That's tried on drawn stocks of a few lots. With one lot each of chips and leaves, the capacity and the wood are compared with a plain search.
- When one row will do and there's no capacity to keep, the search finds the mix with the most food and then the least wood. The capacity is the most possible. With generated materials and ranges, both are compared with every possible mix of a few kilograms. For tonnes, they have to do as well as a mix that's known to exist, and for thousands of lots, as well in one order as in another.
- However late readings, merges and fresh waste are ordered, a row has no more hot days than any batch in it really had.
- The routes and the reports agree with a plain ledger. That's tried in 32 runs of random work over some months, with sheets that are typed late and out of order. The runs compare the refusals, rows, lots, proposals, merge options, balance and forecast. The capacity's route has only fixed cases.
- Corrections agree with a ledger that does every job again. In 32 more runs, jobs of every kind are corrected and voided at random among other work. Those compare the refusals, replies, rows, lots, ingredients, balance and forecast. Fixed cases cover what the journal shows, who may correct, and records from before there were corrections. A script times corrections and late readings on 290,000 entries.
- Each role is kept to its own routes, only account 1 can let another manager in, and no route writes for a token that was ended while its request was on the way.
- The steps above for putting readings right change no weight and set no row back. A test follows them on drawn histories.
- Generated requests get no 500, and leave a balance that adds up.
- Each of the checks in Postgres refuses a bad write.
- Races, retries, crashes and lost replies neither lose nor double anything. A script also runs two real servers on two stocks of 8,000 lots, in one of which the proposal has to keep the capacity.
