#!/usr/bin/env python3
"""Times the built program, $PROGRAM, on a few long scratches. It counts processor time, since other
scripts run meanwhile. It starts in an empty folder."""
import hashlib
import math
import os
import pathlib
import random
import resource

from tables import run, write_positions

CORES = 4  # The owner's times are for this many.


def used():
    usage = resource.getrusage(resource.RUSAGE_CHILDREN)
    return usage.ru_utime + usage.ru_stime


def pack_within(seconds, tracks, sectors, limit, *options, on_one_core=False):
    """Returns the processor time that it took, and what it printed."""

    def confine():
        resource.setrlimit(resource.RLIMIT_CORE, (0, 0))
        resource.setrlimit(resource.RLIMIT_CPU, (math.ceil(seconds),) * 2)
        if on_one_core and hasattr(os, "sched_setaffinity"):
            os.sched_setaffinity(0, {max(os.sched_getaffinity(0))})

    before = used()
    arguments = ["--tracks", tracks, "--sectors", sectors, "--limit", limit, "--out", "table", *options]
    printed = run("pack", "scan", *arguments, preexec_fn=confine)
    return used() - before, printed


def write_scratches(tracks, sectors, slopes):
    write_positions("scan", ((t, math.floor(t * slope) % sectors) for t in range(tracks) for slope in slopes))


def digest(printed):
    return hashlib.sha256(printed.encode() + pathlib.Path("table").read_bytes()).hexdigest()[:16]


def check_two_crossing_scratches():
    """The digest is of the merges and the table that pricing every hull afresh gives."""
    write_scratches(2_000_000, 100, [0, 1])
    assert digest(pack_within(20 * CORES, 2_000_000, 100, 4096, "--explain")[1]) == "232cdabcf28cb19f"

    write_scratches(2_000_000, 63, [0, 1])
    pack_within(20 * CORES, 2_000_000, 63, 4096)


def check_growth():
    """Crossing scratches take about as long for each track, however many there are. Sixteen times
    the tracks may take 64 times as long, where the square would be 256. It's timed on one core, so
    that waiting for the others doesn't count."""
    rng = random.Random(1)
    drawn = [(rng.randint(40, 160), [0, rng.choice([-1, 1, 1.5, 3])]) for _ in range(4)]
    for sectors, slopes in [(100, [0, 1]), (63, [0, 1]), (63, [1, 2]), *drawn]:
        write_scratches(62_500, sectors, slopes)
        short, _ = pack_within(60, 62_500, sectors, 4096, on_one_core=True)
        write_scratches(1_000_000, sectors, slopes)
        pack_within(64 * short + 2, 1_000_000, sectors, 4096, on_one_core=True)


def write_ragged(rng, tracks, places):
    write_positions("scan", ((t, sector) for t in range(tracks) for sector in places if rng.random() < 0.9))


def lost(printed):
    return int(printed.split("good sectors lost: ")[1])


def check_refitted_scratches():
    write_scratches(800_000, 2000, [0, 250])
    assert lost(pack_within(10 * CORES, 800_000, 2000, 4096, "--refit")[1]) == 0

    write_ragged(random.Random(1), 160_000, [0, 500, 1000, 1500])
    assert lost(pack_within(35 * CORES, 160_000, 2000, 512, "--refit")[1]) <= 64_075


def check_refit_keeps_up():
    """Refitting a few long scratches takes no more than a few times as long as packing them does,
    whether their records' gaps come from crossings or from missing sectors."""

    def check(tracks, sectors, limit):
        packing, _ = pack_within(60, tracks, sectors, limit, on_one_core=True)
        pack_within(5 * packing + 2, tracks, sectors, limit, "--refit", on_one_core=True)

    rng = random.Random(2)
    for _ in range(4):
        step, turn = rng.randint(20, 500), rng.randint(4, 16)
        write_scratches(300_000, step * turn, [0, rng.choice([-step, step])])
        check(300_000, step * turn, rng.choice([512, 4096, 65_536]))

        count = rng.randint(2, 4)
        write_ragged(rng, 30_000, range(0, count * step, step))
        check(30_000, count * step, rng.choice([128, 512]))


check_two_crossing_scratches()
check_growth()
check_refitted_scratches()
check_refit_keeps_up()
