#!/usr/bin/env python3
"""Meters a week of reports, one a second, with the built program, $PROGRAM, and checks the receipt.

Every ten minutes the car drives 3 km, loses its signal for 500 m, drives 1 km and parks.
"""
import datetime
import json
import math
import os
import random
import subprocess
from decimal import Decimal

CYCLES = 7 * 24 * 6
METERS_PER_DEGREE = 6_371_000 * math.pi / 180


def area(name, per_km):
    return {
        "name": name,
        "day": {"per_km": per_km, "per_minute": 0.5},
        "evening": {"per_km": per_km + 1, "per_minute": 0.75},
    }


def ring(corners, meters):
    radius = meters / METERS_PER_DEGREE
    angles = (2 * math.pi * corner / corners for corner in range(corners))
    return [[radius * math.sin(angle), radius * math.cos(angle)] for angle in angles]


with open("tariff.json", "w") as file:
    json.dump({
        "name": "Test Cabs", "currency": "EUR", "time_zone": "Europe/Berlin", "base_fare": 3,
        "evening": {"from": "20:00", "until": "06:00"},
        "zones": [{**area("Town", 3), "border": ring(500, 1000)}],
        "elsewhere": area("Country", 2),
    }, file)

random.seed(1)
# The car starts a meter east of 0,0, which is no position.
now, east, lines = datetime.datetime(2027, 3, 25), 1, 0
with open("gps.csv", "w") as file:
    for cycle in range(CYCLES):
        for second in range(600):
            now += datetime.timedelta(seconds=1)
            is_moving = second < 450
            east += (10 if cycle % 2 == 0 else -10) * is_moving
            error = 90_000 if second == 100 else 0 if is_moving else random.uniform(-15, 15)
            if not 300 <= second < 349:
                file.write(f"{now.isoformat()}Z,{error / METERS_PER_DEGREE:.7f},{east / METERS_PER_DEGREE:.7f}\n")
                lines += 1

command = [os.environ["PROGRAM"], "tariff.json", "gps.csv", "--check", f"0,{lines}"]
receipt = subprocess.check_output(command, text=True)
rows = [line.split() for line in receipt.splitlines()]
charges = [row for row in rows if "×" in row]
total = next(Decimal(row[-1]) for row in rows if row[:1] == ["Total"])
assert total == 3 + sum(Decimal(row[-1]) for row in charges)

estimates = [Decimal(row[-5]) for row in charges if row[0] == "Estimated"]
assert len(estimates) == CYCLES and all(Decimal("0.499") <= km <= Decimal("0.5") for km in estimates)
kilometers = sum(Decimal(row[-5]) for row in charges if "km" in row) / CYCLES
assert 4.4 <= kilometers <= 4.5, kilometers
waited = sum(int(row[-7]) * 60 + int(row[-5]) for row in charges if row[0] == "Waiting") / CYCLES
assert 135 <= waited <= 150, waited
assert f"rejected: {CYCLES}." in receipt

# The same week with a cap, the most extras at the highest price, and the highest tax.
with open("tariff.json") as file:
    tariff = json.load(file)
with open("tariff.json", "w") as file:
    json.dump({
        **tariff,
        "caps": [{"from": "Town", "to": "Town", "price": 100}],
        "minimum_fare": 100,
        "extras": [{"name": f"Thing {key}", "price": 1_000_000, "most": 99} for key in range(1, 10)],
        "tax": {"name": "VAT", "percent": 100},
    }, file)

counts = ",".join(["99"] * 9)
receipt = subprocess.check_output(command + ["--extras", counts], text=True)
rows = [" ".join(line.split()) for line in receipt.splitlines()]
assert f"Cap 100.00, Town to Town {100 - total}" in rows
assert "Total EUR 891000100.00" in rows
assert "Includes VAT at 100%: 445500050.00 in 891000100.00." in rows
assert rows[-1].endswith(f"--extras {counts}")

# The same week with those extras, rounded to a small step and to the largest.
extras = [{"name": f"Thing {key}", "price": 1_000_000, "most": 99} for key in range(1, 10)]
for step in [Decimal("0.50"), Decimal("1000000.00")]:
    with open("tariff.json", "w") as file:
        json.dump({**tariff, "extras": extras, "round_to": float(step)}, file)

    receipt = subprocess.check_output(command + ["--extras", counts], text=True)
    rows = [" ".join(line.split()) for line in receipt.splitlines()]
    exact = total + 891_000_000
    paid = (exact + step / 2) // step * step
    assert f"Rounding to {step} {paid - exact}" in rows
    assert f"Total EUR {paid}" in rows
