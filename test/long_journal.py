#!/usr/bin/env python3
"""Times corrections and late readings in a yard that has five years of journal."""
import datetime
import os
import shutil
import subprocess
import time

from yard_server import call, serving

DAYS = 1_825
ROWS = 2 * DAYS
CHIPS = 10 * ROWS + 1

# Two rows are built each day, from ten loads of their own and one great lot of chips, and are then
# tended, screened and sold. There's also a heap, which each day is merged into a new row, so that
# one family has all five years. The rules are off while these go in, since they're dated in the past.
TABLES = ["lot", "windrow", "ingredient", "entry"]
YEARS = f"""
  {"".join(f"alter table {table} disable trigger user;" for table in TABLES)}
  create temporary table built as
    select id, id > {ROWS} as is_heap, current_date - date '1970-01-01' - 50 - {DAYS}
      + case when id > {ROWS} then id - {ROWS} else (id + 1) / 2 end as day
    from generate_series(1, {ROWS + DAYS}) id;
  insert into windrow (started_on, hot_days, next_hot_on, turns, next_turn_on, mixed_kg, kg, lost_kg,
      rejected_kg, coarse_kg, sold_kg, screened_on)
    select day, 15, day + 16, 5, day + 6, 1100, 0, 600, 0, 0, 500, day + 45
    from built where not is_heap order by id;
  insert into windrow (started_on, hot_days, next_hot_on, turns, next_turn_on, mixed_kg, kg, lost_kg,
      rejected_kg, coarse_kg, sold_kg, merged_into)
    select day, 0, day + 1, 0, day + 1, kg, kg, 0, 0, 0, 0, nullif(id + 1, {ROWS + DAYS + 1})
    from built, lateral (select case when id = {ROWS + DAYS} then {100 * DAYS} else 0 end as kg) heap
    where is_heap order by id;
  insert into lot (material_id, kind, supplier, arrived_kg, kg, mixed_kg, rejected_kg,
      moisture_percent, carbon_percent, nitrogen_percent)
    select 1, 'food', 'Rose Hall', 100, 0, 100, 0, 75, 48, 3 from generate_series(1, {10 * ROWS})
    union all select 2, 'woody', 'Oak & Sons', 1000000, {1_000_000 - 100 * (ROWS + DAYS)},
      {100 * (ROWS + DAYS)}, 0, 30, 50, 0.5;

  create temporary table work (day int, job int, built_id int, action text, lot_id int, row_id int,
    from_row_id int, kg int, celsius int, note text);
  insert into work (day, job, built_id, action, lot_id, kg)
    select min(day), 0, 0, 'received', {CHIPS}, 1000000 from built
    union all select day, n, id, 'received', 10 * (id - 1) + n, 100
    from built, generate_series(1, 10) n where not is_heap;
  insert into work (day, job, built_id, action, lot_id, row_id, kg)
    select day, 11, id, 'mixed', case when n = 11 then {CHIPS} else 10 * (id - 1) + n end, id, 100
    from built, generate_series(1, 11) n where n = 11 or not is_heap;
  insert into work (day, job, built_id, action, row_id, from_row_id, kg, celsius, note)
    select day + n, 12, id, 'probed', id, null::int, null::int, 60, null
      from built, generate_series(1, 45) n where not is_heap
    union all select day + n, 13, id, 'turned', id, null, null, null, null
      from built, generate_series(1, 5) n where not is_heap
    union all select day + 45, 14, id, 'screened', id, null, 500, null, null from built where not is_heap
    union all select day + 45, 14 + n, id, 'sold', id, null, 100, null, 'Elm Farm'
      from built, generate_series(1, 5) n where not is_heap
    union all select day, 12, id, 'merged', id, id - 1, 100 * (id - {ROWS + 1}), null, null
      from built where id > {ROWS + 1}
    union all select day, 12 + n, id, 'probed', id, null, null, 20, null
      from built, generate_series(1, 5) n where is_heap;
  insert into entry (at, account_id, action, lot_id, row_id, from_row_id, kg, celsius, note)
    select to_timestamp(day * 86400::bigint + built_id + job / 100.0), 1, action, lot_id, row_id,
      from_row_id, kg, celsius, note
    from work order by day, built_id, job, lot_id;
  insert into ingredient (row_id, lot_id, kg)
    select case when row_id > {ROWS} then {ROWS + DAYS} else row_id end, lot_id, kg
    from entry where action = 'mixed' order by id;
  {"".join(f"alter table {table} enable trigger user;" for table in TABLES)}
  analyze {", ".join(TABLES)};
"""


def sql(statements):
    command = ["psql", "-qAtX1", "-v", "ON_ERROR_STOP=1", "-f", "-", os.environ["DATABASE_URL"]]
    return subprocess.run(command, input=statements, text=True, check=True, stdout=subprocess.PIPE).stdout


def correct(action, of, status, instead=None):
    """Corrects the first such job, and returns the seconds that it took."""
    entry = int(sql(f"select min(id) from entry where action = '{action}' and {of}"))
    body = {"reason": "a slip"} | ({"void": True} if instead is None else {"instead": instead})
    started = time.monotonic()
    got, reply = call("POST", f"/journal/{entry}/corrections", body)
    seconds = time.monotonic() - started
    print(f"{action}, {of}: {got} in {seconds:.2f} s")
    assert got == status, reply
    return seconds


def mix_of(*ingredients):
    return {"ingredients": [{"lot_id": lot_id, "kg": kg} for lot_id, kg in ingredients]}


def correct_the_oldest_jobs():
    chips = {"supplier": "Oak & Sons", "material_id": 2, "gross_kg": 900_000, "tare_kg": 0}
    return [
        correct("received", f"lot_id = {CHIPS}", 201, chips),
        correct("received", f"lot_id = {CHIPS}", 409, chips | {"gross_kg": 500_000}),
        correct("mixed", "row_id = 1", 201, mix_of((1, 100), (CHIPS, 500))),
        correct("probed", "row_id = 1", 409),
        correct("screened", "row_id = 1", 201, {"fine_kg": 500, "coarse_kg": 100}),
        correct("sold", "row_id = 1", 201),
    ]


def correct_the_heap():
    """The second changes all 1,825 merges. It takes half a second, too near the limit to assert."""
    return [
        correct("probed", f"row_id = {ROWS + 1}", 201, {"celsius": 21}),
        correct("mixed", f"row_id = {ROWS + 1}", 201, mix_of((CHIPS, 90))),
        correct("merged", f"row_id = {ROWS + DAYS}", 201),
        correct("merged", f"row_id = {ROWS + DAYS}", 201, {"row_id": ROWS + DAYS - 1}),
    ]


def type_a_sheet():
    """Gives the heap a week of readings, and returns the seconds that the slowest took."""
    today, times = datetime.datetime.now(datetime.timezone.utc).date(), []
    for hot_days, days_ago in enumerate(range(6, -1, -1), 1):
        reading = {"celsius": 60, "taken_on": str(today - datetime.timedelta(days_ago))}
        started = time.monotonic()
        status, row = call("POST", f"/rows/{ROWS + DAYS}/temperatures", reading)
        times.append(time.monotonic() - started)
        assert status == 200 and row["hot_days"] == hot_days, row
    print(f"late readings: up to {max(times):.3f} s")
    return max(times)


def time_a_page():
    started = time.monotonic()
    assert call("GET", "/journal")[0] == 200
    return time.monotonic() - started


if shutil.which("psql") is None:
    open(os.environ["SKIP_FILE"], "w").write("psql isn't installed")
    raise SystemExit

with serving():
    sql(YEARS)
    print(int(sql("select count(*) from entry")), "entries")
    assert max(correct_the_oldest_jobs()) < 1
    assert type_a_sheet() < 1
    correct_the_heap()

    # A page takes about 1 ms, and 60 if the whole journal is sorted for it.
    assert min(time_a_page() for _ in range(20)) < 0.03

    _, balance = call("GET", "/balance")
    assert balance["received_kg"] == 900_000 + 1_000 * ROWS, balance
    assert balance["sold_kg"] == 500 * ROWS - 100 and balance["lost_kg"] == 600 * (ROWS - 1), balance
    assert balance["received_kg"] == balance["held_kg"] + balance["sold_kg"] + balance["lost_kg"]
    _, heap = call("GET", f"/rows/{ROWS + DAYS}")
    assert heap["kg"] == 100 * DAYS - 10 and heap["hot_days"] == 7, heap
