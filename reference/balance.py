"""The circuit in plain floats, written apart from the page. The tests' figures come from this model.

    python3 reference/balance.py 130,130 70,70,50 30,20,20

The arguments are the rougher's, the scavenger's and the cleaner's volumes. Give "" for no tanks.
"""
import math
import sys

FEED_RATE, FEED_GRADE, MINERAL_GRADE, FROTH_LOAD = 600, 0.9, 34.6, 1.4

# The mineral's rate, the rock's rate, and the percentage of solids.
ROUGHER, SCAVENGER, CLEANER = (0.18, 0.003, 35), (0.26, 0.012, 33), (0.16, 0.012, 20)


def froth(mineral, rock, volumes, conditions, limit=math.inf):
    mineral_rate, rock_rate, solids = conditions
    if mineral + rock <= 0 or not volumes:
        return 0, 0
    pulp = (mineral + rock) * (1 / 2.8 + (100 - solids) / solids)
    minutes = [60 * 0.85 * volume / pulp for volume in volumes]
    mineral *= 1 - math.prod(1 / (1 + mineral_rate * t) for t in minutes)
    rock *= 1 - math.prod(1 / (1 + rock_rate * t) for t in minutes)
    carried = min(1, limit / (mineral + rock))
    return mineral * carried, rock * carried


def balance(roughers, scavengers, cleaners):
    """Returns whether it settled, after how many passes, and each stream's (mineral, rock)."""
    fed = FEED_RATE * FEED_GRADE / MINERAL_GRADE
    feed = (fed, FEED_RATE - fed)
    limit = FROTH_LOAD * sum(volume ** (2 / 3) for volume in cleaners)
    scavenged = dropped = (0, 0)
    for passes in range(1, 101):
        mixed = [sum(parts) for parts in zip(feed, scavenged, dropped)]
        rough = froth(*mixed, roughers, ROUGHER)
        tail = less(mixed, rough)
        sold = froth(*rough, cleaners, CLEANER, limit) if cleaners else rough
        was = (scavenged, dropped)
        scavenged, dropped = froth(*tail, scavengers, SCAVENGER), less(rough, sold)
        changes = zip(less(scavenged, was[0]), less(dropped, was[1]), feed)
        settled = all(abs(a) + abs(b) <= 1e-4 * entered for a, b, entered in changes)
        if settled:
            break
    return settled, passes, {
        "feed": feed, "rougher froth": rough, "rougher tail": tail, "scavenger froth": scavenged,
        "cleaner tail": dropped, "concentrate": sold, "tailings": less(tail, scavenged),
    }


def less(a, b):
    return a[0] - b[0], a[1] - b[1]


if __name__ == "__main__":
    banks = [[int(volume) for volume in bank.split(",") if volume] for bank in sys.argv[1:]]
    settled, passes, streams = balance(*banks)
    print("Settled in" if settled else "Not settled after", passes, "passes")
    for name, (mineral, rock) in streams.items():
        copper = mineral * MINERAL_GRADE / 100
        purity = 100 * copper / (mineral + rock) if mineral + rock else math.nan
        share = 100 * mineral / streams["feed"][0]
        print(f"{name:16}{copper:8.4f} t/h Cu{rock:10.4f} t/h rock{purity:8.3f}% Cu{share:9.3f}% of fed")
