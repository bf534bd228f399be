#!/usr/bin/env python3
"""Times the refitting of a few long scratches. It starts in an empty folder."""
import random

from tables import loss_in, write_positions
from timing import CORES, pack_within, write_scratches


def write_ragged(rng, tracks, places):
    write_positions("scan", ((t, sector) for t in range(tracks) for sector in places if rng.random() < 0.9))


def check_refitted_scratches():
    write_scratches(800_000, 2000, [0, 250])
    assert loss_in(pack_within(10 * CORES, 800_000, 2000, 4096, "--refit")[1]) == 0

    write_ragged(random.Random(1), 160_000, [0, 500, 1000, 1500])
    assert loss_in(pack_within(35 * CORES, 160_000, 2000, 512, "--refit")[1]) <= 64_075


def check_refit_keeps_up():
    """Refitting a few long scratches takes no more than a few times as long as packing them does,
    whether their records' gaps come from crossings or from missing sectors."""

    def check(tracks, sectors, limit):
        packing, _ = pack_within(60, tracks, sectors, limit, on_one_core=True)
        pack_within(5 * packing + 2, tracks, sectors, limit, "--refit", on_one_core=True)

    rng = random.Random(2)
    for _ in range(4):
        step, turn = rng.randint(20, 500), rng.randint(4, 16)
        write_scratches(300_000, step * turn, [0, rng.choice([-step, step])])
        check(300_000, step * turn, rng.choice([512, 4096, 65_536]))

        count = rng.randint(2, 4)
        write_ragged(rng, 30_000, range(0, count * step, step))
        check(30_000, count * step, rng.choice([128, 512]))


check_refitted_scratches()
check_refit_keeps_up()
