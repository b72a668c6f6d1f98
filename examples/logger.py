"""Stands in for a farm's logger: prints a wash for recipe.json, with a fault if you like, or a
whole day for all-day.json."""
import argparse
import random
import time

# For each stage: its seconds, and the temperature, flow and conductivity that it settles at.
PRE_RINSE = (90, 40, 105, 0.6)
HOT_WASH = (300, 74, 105, 12.5)
RINSE = (80, 14, 105, 0.5)
ACID_WASH = (160, 43, 105, 4.5)

WASHES = {
    "good": [PRE_RINSE, HOT_WASH, RINSE, ACID_WASH, RINSE],
    "empty-drum": [PRE_RINSE, (300, 74, 105, 0.6), RINSE, ACID_WASH, RINSE],
    "no-acid": [PRE_RINSE, HOT_WASH, RINSE, (160, 43, 105, 0.5), RINSE],
    "cold": [PRE_RINSE, (300, 52, 105, 12.5), RINSE, ACID_WASH, RINSE],
    "low-flow": [PRE_RINSE, (300, 74, 79, 12.5), RINSE, ACID_WASH, RINSE],
    "skipped": [PRE_RINSE, HOT_WASH, ACID_WASH, RINSE],
    "swapped": [PRE_RINSE, ACID_WASH, RINSE, HOT_WASH, RINSE],
}


def readings(stages):
    noise = random.Random(1)
    temperature, conductivity = 33.0, 4.8  # The line starts with milk in it.
    for seconds, heat, flow, strength in stages:
        for _ in range(seconds):
            temperature += (heat - temperature) / 10 + noise.uniform(-0.2, 0.2)
            conductivity += (strength - conductivity) / 6 + noise.uniform(-0.03, 0.03)
            yield temperature, flow + noise.uniform(-6, 6), conductivity
        for _ in range(25):  # It drains.
            temperature += (18 - temperature) / 60
            yield temperature, noise.uniform(0, 1), conductivity


def idle(seconds):
    return [(18, 0, 0)] * seconds


def milking(seconds):
    noise = random.Random(2)
    for second in range(seconds):  # The milk pump runs for 20 s of each minute.
        flow = noise.uniform(15, 35) if second % 60 < 20 else 0
        yield noise.uniform(33, 36), flow, noise.uniform(4.5, 5.2)


def day():
    """Three milkings. The second one's wash has no detergent, and a flush follows each good wash."""
    pushed_milk = (30, 35, 105, 4.6)
    for wash in ["good", "empty-drum", "good"]:
        yield from milking(3600)
        yield from idle(180)
        yield from readings([pushed_milk] + WASHES[wash])
        yield from idle(6 * 3600)
        if wash == "good":
            yield from [(14, 105, 0.5)] * 60
        yield from idle(2700)


parser = argparse.ArgumentParser(description=__doc__)
parser.add_argument("wash", choices=[*WASHES, "all-day"])
parser.add_argument("--speed", type=float, default=20, help="rows a second (default: 20)")
options = parser.parse_args()

print("time,temperature,flow,conductivity")
rows = day() if options.wash == "all-day" else readings(WASHES[options.wash])
for at, (temperature, flow, conductivity) in enumerate(rows):
    print(f"{at},{temperature:.1f},{flow:.1f},{conductivity:.2f}", flush=True)
    time.sleep(1 / options.speed)
