#!/usr/bin/env python3
"""Runs two copies of the built server on one database, with a very large stock."""
import time
from concurrent.futures import ThreadPoolExecutor

from yard_server import call, ok, serving

LOTS = 8_000


def timed(method, path, body=None):
    started = time.monotonic()
    reply = ok(method, path, body)
    print(f"{method} {path}: {time.monotonic() - started:.2f} s")
    return reply


def deliver(material_id, kg, copy=0, **more):
    load = {"supplier": "Rose Hall", "material_id": material_id, "gross_kg": kg, "tare_kg": 0}
    return ok("POST", "/loads", load | more, copy)["id"]


def deliver_unique(n):
    """Few of these lots are alike, which is the most work for the solver."""
    material_id, driest = [(1, 6500), (2, 1500), (3, 1500)][n % 3]
    deliver(material_id, 100, n % 2, moisture_percent=(driest + n * 7 % 2999) / 100)


def race_for_one_lot(pool):
    mix = {"ingredients": [{"lot_id": deliver(2, 500), "kg": 100}]}
    statuses = sorted(pool.map(lambda n: call("POST", "/mixes", mix, n % 2)[0], range(8)))
    assert statuses == [201] * 5 + [409] * 3, statuses


def mix_a_large_stock(pool):
    ok("PATCH", "/yard", {"max_row_kg": 1_000_000, "capacity_kg": 1_000_000_000})
    list(pool.map(deliver_unique, range(LOTS)))
    assert timed("GET", "/capacity")["can_accept_kg"] > 0

    # In the usual rows the food needs several, and each only draws on some of the lots.
    ok("PATCH", "/yard", {"max_row_kg": 50_000})
    share = timed("GET", "/proposal")
    assert share["blend"]["is_in_range"] and share["blend"]["kg"] > 49_900, share["blend"]
    assert len(share["mix"]["ingredients"]) < 1_000
    ok("PATCH", "/yard", {"max_row_kg": 1_000_000})

    proposal = timed("GET", "/proposal")
    assert proposal["food_left_kg"] == 0 and proposal["blend"]["is_in_range"]
    print(len(proposal["mix"]["ingredients"]), "ingredients")
    mixed = timed("POST", "/mixes", proposal["mix"])
    assert mixed["blend"] == proposal["blend"]

    assert len(timed("GET", "/rows/1/merges")["items"]) == 5
    timed("POST", "/rows/1/merges", {"row_id": mixed["row"]["id"]})
    assert len(timed("GET", "/forecast")["coming"]) == 5

    entry = ok("GET", f"/journal?row_id={mixed['row']['id']}")["items"][0]["id"]
    proposal["mix"]["ingredients"].pop()
    corrected = timed("POST", f"/journal/{entry}/corrections", {"reason": "a slip", "instead": proposal["mix"]})
    assert len(corrected["lots"]) == 1 and [row["id"] for row in corrected["rows"]] == [1], corrected


def deliver_damp(n):
    """These chips need some of the leaves, which a mix with the least wood would all take."""
    material_id, kg, driest = [(1, 100, None), (2, 150, 3800), (3, 30, 2500)][n % 3]
    deliver(material_id, kg, n % 2, moisture_percent=driest and (driest + n * 7 % 997) / 100)
    return kg


def use_up_the_stock():
    while lots := ok("GET", "/lots")["items"]:
        ok("POST", "/mixes", {"ingredients": [{"lot_id": lot["id"], "kg": lot["kg"]} for lot in lots]})


def keep_a_large_capacity(pool):
    """Returns the weight that was delivered."""
    use_up_the_stock()
    delivered_kg = sum(pool.map(deliver_damp, range(LOTS)))
    promised_kg = timed("GET", "/capacity")["can_accept_kg"]
    assert promised_kg > 100_000, promised_kg

    started = time.monotonic()
    proposal = timed("GET", "/proposal")
    assert time.monotonic() - started < 5 and proposal["food_left_kg"] == 0
    ok("POST", "/mixes", proposal["mix"])
    assert ok("GET", "/capacity")["can_accept_kg"] >= promised_kg - 20
    return delivered_kg


def mix_the_heaviest_load():
    food, _ = deliver(1, 1_000_000), deliver(2, 1_000_000)
    assert timed("GET", f"/lots/{food}/needs")["any_one_of"][0]["kg"] == 500_000
    assert timed("POST", "/mixes", timed("GET", "/proposal")["mix"])["blend"]["is_in_range"]


with serving(copies=2):
    with ThreadPoolExecutor(8) as pool:
        race_for_one_lot(pool)
        mix_a_large_stock(pool)
        damp_kg = keep_a_large_capacity(pool)
    mix_the_heaviest_load()

    balance = timed("GET", "/balance")
    assert balance["received_kg"] == balance["held_kg"] == 500 + 100 * LOTS + damp_kg + 2_000_000, balance
