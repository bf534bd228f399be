#!/usr/bin/env python3
"""Times the built program, $PROGRAM, on a few long scratches. It counts processor time, since other
scripts run meanwhile. It starts in an empty folder."""
import hashlib
import math
import pathlib
import resource

from tables import run, write_positions

CORES = 4  # The owner's times are for this many.


def used():
    usage = resource.getrusage(resource.RUSAGE_CHILDREN)
    return usage.ru_utime + usage.ru_stime


def pack_within(seconds, tracks, sectors, limit, *options):
    """Returns the processor time that it took, and what it printed."""

    def confine():
        resource.setrlimit(resource.RLIMIT_CORE, (0, 0))
        resource.setrlimit(resource.RLIMIT_CPU, (math.ceil(seconds),) * 2)

    before = used()
    arguments = ["--tracks", tracks, "--sectors", sectors, "--limit", limit, "--out", "table", *options]
    printed = run("pack", "scan", *arguments, preexec_fn=confine)
    return used() - before, printed


def write_scratches(tracks, sectors, slopes):
    write_positions("scan", ((t, math.floor(t * slope) % sectors) for t in range(tracks) for slope in slopes))


def digest(printed):
    return hashlib.sha256(printed.encode() + pathlib.Path("table").read_bytes()).hexdigest()[:16]


def check_two_crossing_scratches():
    """The digest is of the merges and the table that pricing every hull afresh gives."""
    write_scratches(2_000_000, 100, [0, 1])
    assert digest(pack_within(20 * CORES, 2_000_000, 100, 4096, "--explain")[1]) == "232cdabcf28cb19f"


check_two_crossing_scratches()
