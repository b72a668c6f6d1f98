"""Stands in for a farm's logger: prints a wash for recipe.json, with a fault if you like."""
import argparse
import random
import time

# For each stage: its seconds, and the temperature, flow and conductivity that it settles at.
PRE_RINSE = (90, 40, 105, 0.6)
HOT_WASH = (300, 74, 105, 12.5)
RINSE = (80, 14, 105, 0.5)
ACID_WASH = (160, 43, 105, 4.5)

WASHES = {
    "good": [PRE_RINSE, HOT_WASH, RINSE, ACID_WASH, RINSE],
    "empty-drum": [PRE_RINSE, (300, 74, 105, 0.6), RINSE, ACID_WASH, RINSE],
    "no-acid": [PRE_RINSE, HOT_WASH, RINSE, (160, 43, 105, 0.5), RINSE],
    "cold": [PRE_RINSE, (300, 52, 105, 12.5), RINSE, ACID_WASH, RINSE],
    "low-flow": [PRE_RINSE, (300, 74, 79, 12.5), RINSE, ACID_WASH, RINSE],
    "skipped": [PRE_RINSE, HOT_WASH, ACID_WASH, RINSE],
    "swapped": [PRE_RINSE, ACID_WASH, RINSE, HOT_WASH, RINSE],
}


def readings(stages):
    noise = random.Random(1)
    temperature, conductivity = 33.0, 4.8  # The line starts with milk in it.
    for seconds, heat, flow, strength in stages:
        for _ in range(seconds):
            temperature += (heat - temperature) / 10 + noise.uniform(-0.2, 0.2)
            conductivity += (strength - conductivity) / 6 + noise.uniform(-0.03, 0.03)
            yield temperature, flow + noise.uniform(-6, 6), conductivity
        for _ in range(25):  # It drains.
            temperature += (18 - temperature) / 60
            yield temperature, noise.uniform(0, 1), conductivity


parser = argparse.ArgumentParser(description=__doc__)
parser.add_argument("wash", choices=WASHES)
parser.add_argument("--speed", type=float, default=20, help="rows a second (default: 20)")
options = parser.parse_args()

print("time,temperature,flow,conductivity")
for at, (temperature, flow, conductivity) in enumerate(readings(WASHES[options.wash])):
    print(f"{at},{temperature:.1f},{flow:.1f},{conductivity:.2f}", flush=True)
    time.sleep(1 / options.speed)
