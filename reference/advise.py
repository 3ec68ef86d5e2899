"""The suggestions by a plain search, which tries each tank in each duty that it's piped for, on the
model in balance.py.

    python3 reference/advise.py 27.0 130,130 70,70,50 30,20,20
    python3 reference/advise.py 27.0 130r,130r 70rs,70rs,50rs 30c,20sc,20sc --cleaner-tail 20.0

The arguments are the purity target, and then the volumes that are on each duty now. A volume may be
followed by the initials of the duties that its tank is piped for.
"""
import argparse
import itertools

from balance import MINERAL_GRADE, balance


def figures(volumes, duties, limits):
    """Returns purity, recovery and t/day of copper lost, or None if it can't run."""
    banks = [[volume for volume, duty in zip(volumes, duties) if duty == bank] for bank in range(3)]
    settled, _, streams = balance(*banks)
    mineral, rock = streams["concentrate"]
    if not settled or mineral + rock == 0:
        return None
    if any(limit is not None and round(sum(streams[name]), 1) > limit for name, limit in limits.items()):
        return None
    purity = MINERAL_GRADE * mineral / (mineral + rock)
    recovery = 100 * mineral / streams["feed"][0]
    lost = 24 * streams["tailings"][0] * MINERAL_GRADE / 100
    return round(purity, 1), round(recovery, 1), round(lost, 1)


def advise(target, limits, volumes, present, pipings):
    """Yields the best for each number of moves, where that's better than fewer moves can do."""
    def worth(found):
        purity, recovery, _ = found
        if purity >= target:
            return True, recovery, purity
        return False, round(5 * purity + recovery, 1), recovery

    def gain(found):
        """Purity beyond the target isn't worth another move."""
        return worth(found)[:2] if found[0] >= target else worth(found)

    best = {}
    for duties in itertools.product(*pipings):
        moves = sum(was != now for was, now in zip(present, duties))
        found = figures(volumes, duties, limits)
        if found and (moves not in best or worth(found) > worth(best[moves])):
            best[moves] = found

    is_reachable = any(purity >= target for purity, _, _ in best.values())
    to_beat = gain(best[0]) if 0 in best else ()
    for moves, found in sorted(best.items()):
        if gain(found) > to_beat and (found[0] >= target or not is_reachable):
            to_beat = gain(found)
            yield moves, found


def read_tank(word, duty):
    volume = word.rstrip("rsc")
    return int(volume), duty, ["rsc".index(initial) for initial in word[len(volume):] or "rsc"]


if __name__ == "__main__":
    parser = argparse.ArgumentParser()
    parser.add_argument("target", type=float)
    parser.add_argument("banks", nargs=3)
    parser.add_argument("--scavenger-froth", type=float)
    parser.add_argument("--cleaner-tail", type=float)
    given = parser.parse_args()
    tanks = [read_tank(word, duty) for duty, bank in enumerate(given.banks) for word in bank.split(",") if word]
    limits = {"scavenger froth": given.scavenger_froth, "cleaner tail": given.cleaner_tail}
    for moves, (purity, recovery, lost) in advise(given.target, limits, *zip(*tanks)):
        print(f"{moves} moved: {purity}% pure, {recovery}% recovered, {lost} t/day lost")
