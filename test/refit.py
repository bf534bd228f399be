#!/usr/bin/env python3
"""Refits large scans with the built program, and checks the rules on their tables. It starts in an
empty folder."""
import os
import random
import runpy

from tables import pack, write_positions


def check_refit(bad, tracks, sectors, limit):
    """Checks the rules of a refitted table, with a bit for each sector of each track. Returns its loss."""
    write_positions("scan", bad)
    lost, shapes = pack(tracks, sectors, limit, "--refit")
    spare = limit - os.path.getsize("table")
    assert [shape[0] for shape in shapes] == sorted(shape[0] for shape in shapes)

    def turned(bits, by):
        bits <<= by % sectors
        return bits & ((1 << sectors) - 1) | bits >> sectors

    def starts(track, height, origin, slope, _):
        return ((track + row, (origin + row * slope) // 65536) for row in range(height))

    flawed, covered, shared = [0] * tracks, [0] * tracks, [0] * tracks
    for track, sector in bad:
        flawed[track] |= 1 << sector
    for shape in shapes:
        for track, start in starts(*shape):
            bits = turned((1 << shape[4]) - 1, start)
            shared[track] |= covered[track] & bits
            covered[track] |= bits

    assert not any(flaws & ~bits for flaws, bits in zip(flawed, covered))
    assert lost == sum(bin(bits).count("1") for bits in covered) - len(bad)

    for shape in shapes:
        _, height, _, slope, width = shape
        size = 16 if slope else 10 if height > 1 else 7

        # What it alone covers: its rows and columns with a bad sector, and its columns with any.
        needed_rows, needed_columns, own_columns, has_gap = [], 0, 0, False
        for row, (track, start) in enumerate(starts(*shape)):
            own = turned(~shared[track] & covered[track], -start) & ((1 << width) - 1)
            needed = own & turned(flawed[track], -start)
            needed_columns, own_columns = needed_columns | needed, own_columns | own
            if needed and has_gap and needed_rows:
                parts = (7 if needed_rows[-1] == 0 else size) + (7 if row == height - 1 else size)
                assert parts - size > spare, shape
            if needed:
                needed_rows.append(row)
            has_gap = not needed and (has_gap or own != 0)

        assert needed_rows[0] == 0 and needed_rows[-1] == height - 1, shape
        assert needed_columns & 1 and needed_columns >> (width - 1), shape
        assert own_columns == needed_columns or size > spare, shape

    return lost


def check_refitted_loads():
    """The two scans that refitting is judged on, and scattered spots, whose records overlap."""
    crossing = {(t, (200 * k + t * (19 * k - 87) // 64) % 2000) for k in range(10) for t in range(100_000)}
    assert check_refit(crossing, 100_000, 2000, 4096) == 0
    assert pack(100_000, 2000, 4096)[0] == 537_968

    load = runpy.run_path(os.path.join(os.path.dirname(__file__), "..", "bench", "make_load.py"))
    bad = {(track, sector % 2000) for track, sector in load["flaws"](random.Random(1))}
    assert check_refit(bad, 400_000, 2000, 32_768) <= 700_000

    rng = random.Random(3)
    spots = {(rng.randrange(1000), rng.randrange(2000)) for _ in range(5000)}
    check_refit(spots, 1000, 2000, 4096)


def check_evenly_spaced_scratches():
    """README.md warns of these losses."""
    bad = {(t, 200 * k) for t in range(1000) for k in range(10) if (7 * t + 3 * k) % 11}
    assert check_refit(bad, 1000, 2000, 128) == 905
    assert [pack(1000, 2000, limit)[0] for limit in (128, 512)] == [1_791_909, 885]


check_refitted_loads()
check_evenly_spaced_scratches()
