"""The suggestions by a plain search, which tries each tank in each duty on the model in balance.py.

    python3 reference/advise.py 27.0 130,130 70,70,50 30,20,20

The arguments are the purity target, and then the volumes that are on each duty now.
"""
import itertools
import sys

from balance import MINERAL_GRADE, balance


def figures(volumes, duties):
    """Returns purity, recovery and t/day of copper lost, or None if there's no settled concentrate."""
    banks = [[volume for volume, duty in zip(volumes, duties) if duty == bank] for bank in range(3)]
    settled, _, streams = balance(*banks)
    mineral, rock = streams["concentrate"]
    if not settled or mineral + rock == 0:
        return None
    purity = MINERAL_GRADE * mineral / (mineral + rock)
    recovery = 100 * mineral / streams["feed"][0]
    lost = 24 * streams["tailings"][0] * MINERAL_GRADE / 100
    return round(purity, 1), round(recovery, 1), round(lost, 1)


def advise(target, volumes, present):
    """Yields the best for each number of moves, where that's better than fewer moves can do."""
    def worth(found):
        purity, recovery, _ = found
        if purity >= target:
            return True, recovery, purity
        return False, round(5 * purity + recovery, 1), recovery

    def gain(found):
        """Purity beyond the target isn't worth another move."""
        return worth(found)[:2] if found[0] >= target else worth(found)

    best = {}
    for duties in itertools.product(range(3), repeat=len(volumes)):
        moves = sum(was != now for was, now in zip(present, duties))
        found = figures(volumes, duties)
        if found and (moves not in best or worth(found) > worth(best[moves])):
            best[moves] = found

    is_reachable = any(purity >= target for purity, _, _ in best.values())
    to_beat = gain(best[0]) if 0 in best else ()
    for moves, found in sorted(best.items()):
        if gain(found) > to_beat and (found[0] >= target or not is_reachable):
            to_beat = gain(found)
            yield moves, found


if __name__ == "__main__":
    tanks = [(int(volume), duty) for duty, bank in enumerate(sys.argv[2:]) for volume in bank.split(",") if volume]
    for moves, (purity, recovery, lost) in advise(float(sys.argv[1]), *zip(*tanks)):
        print(f"{moves} moved: {purity}% pure, {recovery}% recovered, {lost} t/day lost")
