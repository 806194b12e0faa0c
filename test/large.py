#!/usr/bin/env python3
"""Runs the built program, $PROGRAM, on a very large atoll and on the largest numbers it accepts.

An argument sets how many islets of the large atoll need a request. slow/large.sh has all 200.
"""

import json
import os
import subprocess
import sys
import time
from datetime import date, timedelta

START = date(2027, 1, 8)


def day(number):
    return str(START + timedelta(number))


def food(name, kcal, water=0, fuel=0):
    return {"name": name, "kcal_per_kg": kcal, "water_per_kg": water, "fuel_per_kg": fuel}


def islet(name, stock, adults, children=0, under_fives=0):
    return {"name": name, "adults": adults, "children": children, "under_fives": under_fives, "stock": stock}


def run(title, ship, foods, islets, transfers=(), timeout=None, boat=None):
    """Returns the report's lines, with single spaces."""
    count = {"date": day(0), "next_ship": ship, "foods": foods, "request_food": foods[0]["name"],
             "islets": islets, "transfers": list(transfers)}
    with open("count.json", "w") as file:
        json.dump(count, file)

    options = ["--boat", boat] if boat else []
    began = time.monotonic()
    report = subprocess.check_output([os.environ["PROGRAM"], *options, "count.json"], text=True, timeout=timeout)
    print(f"{title}: {time.monotonic() - began:.1f} s")
    return [" ".join(line.split()) for line in report.splitlines()]


def many_islets(short):
    # There's food for 600 days, but the last of it expires after 300.
    foods = [food(f"food{n}", 2300, water=1, fuel=0.1) for n in range(20)]
    stock = [{"item": "water", "amount": 500_000}, {"item": "fuel", "amount": 9000}]
    stock += [{"item": f"food{n % 20}", "amount": 200, "use_by": day(n)} for n in range(300)]
    reserve = [{"item": "food0", "amount": 30_000, "use_by": day(600)}]
    islets = [islet(f"islet{n}", stock if n < short else stock + reserve, 100) for n in range(200)]
    transfers = [{"from": f"islet{n % 200}", "to": f"islet{(n + 1) % 200}", "arrives": day(5),
                  "item": "water", "amount": 1} for n in range(2000)]
    lines = run(f"200 islets with 300 lots each, {short} of them short", day(600), foods, islets, transfers)
    assert lines[4] == f"islet0 600 300 {day(300)}, food NO, 300 days early", lines[4]


def many_top_ups():
    # Nearly every morning and lot has to be tried. And each morning that the fuel is later, milk
    # replaces a day's roast and takes more water, so the request grows again and again.
    foods = [food("rice", 2300, water=2, fuel=0.1), food("milk", 2300, water=4),
             food("roast", 2300, fuel=0.1), food("taro", 2300, water=40, fuel=0.1)]
    lots = [("taro", 100, 0), ("roast", 9000, 75), ("taro", 2000, 85)]
    lots += [("milk", 190, 100 + n) for n in range(46)]
    stock = [{"item": "water", "amount": 60_900}]
    stock += [{"item": item, "amount": kg, "use_by": day(last)} for item, kg, last in lots]
    islets = [islet(f"islet{n}", stock, 100) for n in range(10)]
    lines = run("10 islets with 50 lots each", day(90), foods, islets, timeout=30)
    assert lines[16] == f"islet0 {day(87)} 38,100 L of water, 860 L of fuel, 260 kg of rice", lines[16]

    # Rounding up to a sack means that every morning and lot is tried once more.
    foods[0]["sack_kg"] = 1000
    lines = run("the same, in sacks", day(90), foods, islets, timeout=60)
    assert lines[16] == f"islet0 {day(87)} 38,100 L of water, 860 L of fuel, 1,000 kg of rice (1 sack)", lines[16]

    # With all the milk on one date, there are just as many places between its lots.
    for lot in stock[4:]:
        lot["use_by"] = day(100)
    lines = run("the same, with 46 lots of one date", day(90), foods, islets, timeout=60)
    assert lines[16] == f"islet0 {day(87)} 38,100 L of water, 860 L of fuel, 1,000 kg of rice (1 sack)", lines[16]


def full_boat():
    # Five dry islets take 9,000 L each, from 245 lines of water that are only just enough.
    tins = {"item": "tins", "amount": 3600, "use_by": day(90)}
    drums = [{"item": "water", "amount": 184, "use_by": day(100 + n)} for n in range(49)]
    crumbs = [{"item": "tins", "amount": 75, "use_by": day(100 + n)} for n in range(49)]
    islets = [islet(f"dry{n}", [{"item": "water", "amount": 1800}] + crumbs, 40) for n in range(5)]
    islets += [islet(f"store{n}", [tins] + drums, 0) for n in range(5)]
    lines = run("a boat for 10 islets with 50 lots each", day(90), [food("tins", 2300)], islets,
                timeout=30, boat=day(0))
    assert lines[2] == f"store0 dry0 184 L of water {day(100)}", lines[2]
    assert sum(int(line.split()[2]) for line in lines if " L of water " in line) == 5 * 9000
    assert "Nothing needs to be requested." in lines


def much_held_back():
    # Each sender has tins, milk and tins for each of 15 dates, and no water for the milk. So every
    # line of its unused tins turns out to cost it days, and the offers are made again and again.
    foods = [food("tins", 2300), food("milk", 2300, water=4)]
    water = [{"item": "water", "amount": 5400}] * 5
    stock = [{"item": item, "amount": 600, "use_by": day(6 * n + 5)}
             for n in range(15) for item in ["tins", "milk", "tins"]]
    islets = [islet(f"hungry{n}", [{"item": "water", "amount": 540}] * 50, 100) for n in range(5)]
    islets += [islet(f"fed{n}", water + stock, 100) for n in range(5)]
    lines = run("a boat whose senders have to hold food back", day(90), foods, islets,
                timeout=30, boat=day(0))
    for n in range(5):
        assert f"fed{n} 90 90 {day(90)}, drinking water yes" in lines


def longest_wait():
    stock = [{"item": "water", "amount": 500_000_000},
             {"item": "oil", "amount": 500_000_000, "use_by": "9999-12-31"}]
    lines = run("a ship in the year 9999", "9999-12-31", [food("oil", 10_000)], [islet("Fale", stock, 1)])
    assert lines[4] == "Fale 166,666,666 - after the year 9999 yes", lines[4]


def most_people():
    crowd = islet("Fale", [], 1_000_000, 1_000_000, 1_000_000)
    lines = run("the most people", day(1), [food("taro", 1000, water=100, fuel=100)], [crowd])
    request = "536,300,000 L of water, 530,000,000 L of fuel, 5,300,000 kg of taro"
    assert lines[7] == f"Fale {day(0)} {request}", lines[7]


many_islets(int(sys.argv[1]) if len(sys.argv) > 1 else 5)
many_top_ups()
full_boat()
much_held_back()
longest_wait()
most_people()
