"""Times the built program, $PROGRAM. It counts processor time, since other scripts run meanwhile."""
import math
import os
import resource

from tables import pack_arguments, run, write_positions

CORES = 4  # NOTES.md's limits on time are for this many, so each second allows as many of processor time.


def used():
    usage = resource.getrusage(resource.RUSAGE_CHILDREN)
    return usage.ru_utime + usage.ru_stime


def pack_within(seconds, tracks, sectors, limit, *options, on_one_core=False):
    """Returns the processor time that it took, and what it printed."""

    def confine():
        resource.setrlimit(resource.RLIMIT_CORE, (0, 0))
        resource.setrlimit(resource.RLIMIT_CPU, (math.ceil(seconds),) * 2)
        if on_one_core and hasattr(os, "sched_setaffinity"):
            os.sched_setaffinity(0, {max(os.sched_getaffinity(0))})

    before = used()
    printed = run(*pack_arguments(tracks, sectors, limit, *options), preexec_fn=confine)
    return used() - before, printed


def write_scratches(tracks, sectors, slopes):
    write_positions("scan", ((t, math.floor(t * slope) % sectors) for t in range(tracks) for slope in slopes))
