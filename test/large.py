#!/usr/bin/env python3
"""Packs large scans with the built program, $PROGRAM, and checks the tables with a decoder of its
own, which is written from README.md. It starts in an empty folder."""
import collections
import filecmp
import math
import os
import random
import subprocess

from tables import pack, pack_arguments, run, write_positions


def scratched_platter(rng, tracks, sectors):
    """Circular scratches, ragged streaks and clusters, all with gaps, and some lone spots."""
    for _ in range(30):
        track, start = rng.randrange(tracks), rng.randrange(sectors)
        yield from ((track, start + i) for i in range(rng.randrange(sectors)) if rng.random() < 0.95)
    for _ in range(20):
        track, start, slope = rng.randrange(tracks - 3000), rng.randrange(sectors), rng.uniform(-3, 3)
        for row in range(rng.randrange(1000, 3000)):
            left = math.floor(start + slope * row)
            yield from ((track + row, left + i) for i in range(rng.randint(2, 3)) if rng.random() < 0.98)
    for _ in range(60):
        track, sector, radius = rng.randrange(200, tracks - 200), rng.randrange(sectors), rng.randint(1, 12)
        for _ in range(8 * radius * radius):
            yield round(rng.gauss(track, radius)), round(rng.gauss(sector, radius))
    for _ in range(300):
        yield rng.randrange(tracks), rng.randrange(sectors)


def check_typical_scan():
    rng, tracks, sectors = random.Random(1), 400_000, 2000
    bad = {(track, sector % sectors) for track, sector in scratched_platter(rng, tracks, sectors)}
    write_positions("scan", bad)
    lost, shapes = pack(tracks, sectors, 4096)

    # A bit for each sector of each track.
    covered = collections.defaultdict(int)
    for track, height, origin, slope, width in shapes:
        for row in range(height):
            bits = ((1 << width) - 1) << ((origin + row * slope) // 65536 % sectors)
            covered[track + row] |= bits % (1 << sectors) | bits >> sectors

    assert all(covered[track] >> sector & 1 for track, sector in bad)
    assert lost == sum(bin(bits).count("1") for bits in covered.values()) - len(bad)
    assert lost < tracks * sectors // 1000

    probes = [(track, (sector + rng.randint(-9, 9)) % sectors) for track, sector in bad]
    write_positions("probes", probes)
    assert run("lookup", "table", "probes").splitlines() == [
        f"{track} {sector} {'covered' if covered[track] >> sector & 1 else 'usable'}"
        for track, sector in probes
    ]


def check_cores_and_order(*refit):
    """The same sectors give the same merges on one core, and from a pipe in any order."""
    rng, tracks, sectors = random.Random(2), 400_000, 2000
    bad = [(track, sector % sectors) for track, sector in scratched_platter(rng, tracks, sectors)]
    write_positions("scan", sorted(set(bad)))
    request = tracks, sectors, 8192, *refit, "--explain"
    expected = run(*pack_arguments(*request))
    assert f"bad sectors: {len(set(bad))}\n" in expected

    rng.shuffle(bad)
    piped = "".join(f"{track} {sector}\r\n" for track, sector in bad)
    assert run(*pack_arguments(*request, scan="-", out="other"), input=piped) == expected
    assert filecmp.cmp("table", "other", shallow=False)

    if hasattr(os, "sched_setaffinity"):
        one_core = {min(os.sched_getaffinity(0))}
        printed = run(*pack_arguments(*request, out="other"), preexec_fn=lambda: os.sched_setaffinity(0, one_core))
        assert printed == expected
        assert filecmp.cmp("table", "other", shallow=False)


def check_tall_and_steep_scans(*refit):
    """A few dashes from each of some long scratches, at any slope. Every run recounts its loss and
    checks its coverage, so here a miscounted merge stops the program."""
    for seed in range(150):
        rng = random.Random(seed)
        tracks, sectors = 1 << rng.randint(10, 22), rng.randint(2, 1 << rng.randint(2, 16))
        bad = set()
        for _ in range(rng.randint(2, 12)):
            start, slope = rng.uniform(0, sectors), rng.uniform(-sectors, sectors) / (2 << rng.randrange(20))
            width = rng.randint(1, 1 << rng.randrange(6))
            for top in rng.sample(range(tracks - 30), rng.randint(2, 8)):
                for track in range(top, top + rng.randint(1, 30)):
                    bad.update((track, (math.floor(start + slope * track) + i) % sectors) for i in range(width))

        write_positions("scan", bad)
        lost, shapes = pack(tracks, sectors, rng.randint(23, 200), *refit)
        areas = [height * width for _, height, _, _, width in shapes]
        assert max(areas) <= lost + len(bad) <= sum(areas), seed
        for track, sector in bad:
            assert any(
                0 <= track - top < height and (sector - (origin + (track - top) * slope) // 65536) % sectors < width
                for top, height, origin, slope, width in shapes
            ), seed


def check_largest_platter():
    """One scratch spirals across every track, and skips one in each thousand."""
    tracks, sectors = 1 << 22, 1 << 16
    skipped = len(range(500, tracks, 1000))
    write_positions("scan", ((t, -3 * t % sectors) for t in range(tracks) if t % 1000 != 500))

    lost, shapes = pack(tracks, sectors, 29)
    assert lost == skipped and [shape[:2] for shape in shapes] == [(0, tracks)]

    assert pack(tracks, sectors, 29, "--refit") == (lost, shapes)
    assert pack(tracks, sectors, 31, "--page", 30) == (lost, shapes)

    lost, shapes = pack(tracks, sectors, 23)
    assert lost == tracks * sectors - (tracks - skipped) and shapes == [(0, tracks, 0, 0, sectors)]


def check_pages(*refit):
    """A padded table is shown and looked up as the unpadded one that fits the same whole pages."""
    rng, tracks, sectors = random.Random(4), 400_000, 2000
    bad = {(track, sector % sectors) for track, sector in scratched_platter(rng, tracks, sectors)}
    write_positions("scan", bad)
    write_positions("probes", ((track, (sector + rng.randint(-9, 9)) % sectors) for track, sector in bad))

    def answers(limit, *options):
        return pack(tracks, sectors, limit, *refit, *options), run("show", "table"), run("lookup", "table", "probes")

    for limit, page, usable in (4096, 264, 3960), (8192, 4096, 8192), (100_000, 65_536, 65_536):
        assert answers(limit, "--page", page) == answers(usable), page


def check_cut_scan():
    """A long scan that stops inside a line is refused from a file or a pipe, even if it stops at
    the end of one of the reader's chunks."""
    scan = "".join(f"{track:07} {track % 1000:03}\r\n" for track in range(1 << 22)).encode()
    for size in [1 << 12, 1 << 16, 1 << 25, len(scan) - 3, len(scan) - 1]:
        cut = scan[:size]
        with open("scan", "wb") as file:
            file.write(cut)

        line = cut.count(b"\n") + 1
        message = f"platter: line {line}: the scan was cut short, since its last line has no ending\n"
        for name, piped in ("scan", b""), ("-", cut):
            arguments = pack_arguments(1 << 22, 1000, 99, scan=name, out="unsaved")
            done = subprocess.run([os.environ["PROGRAM"], *arguments], input=piped, capture_output=True)
            assert (done.returncode, done.stdout, done.stderr.decode()) == (1, b"", message), (size, name)
            assert not os.path.exists("unsaved")


check_typical_scan()
check_cores_and_order()
check_cores_and_order("--refit")
check_tall_and_steep_scans()
check_tall_and_steep_scans("--refit")
check_largest_platter()
check_pages()
check_pages("--refit")
check_cut_scan()
