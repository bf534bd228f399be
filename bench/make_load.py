"""Writes the load that the program is tuned on: `python3 make_load.py FOLDER [SEED]`.

FOLDER/scan has about 1.7 million bad sectors in track order, on 400,000 tracks of 2,000 sectors.
FOLDER/probes has ten million positions, half of them bad sectors and half drawn at random."""
import math
import pathlib
import random
import sys

TRACKS, SECTORS, PROBES = 400_000, 2000, 10_000_000


def flaws(rng):
    for _ in range(100):
        height, width = rng.randint(1, 4), rng.randint(20, 1000)
        track, start = rng.randrange(TRACKS - height), rng.randrange(SECTORS)
        for row in range(height):
            yield from ((track + row, start + i) for i in range(width) if rng.random() < 0.9)
    for _ in range(100):
        height, width, slope = rng.randint(1200, 12_000), rng.randint(1, 4), rng.uniform(-1.5, 1.5)
        track, start = rng.randrange(TRACKS - height), rng.uniform(0, SECTORS)
        for row in range(height):
            left = math.floor(start + slope * row)
            yield from ((track + row, left + i) for i in range(width) if rng.random() < 0.85)
    for _ in range(400):
        tall, wide = rng.randint(2, 40), rng.randint(2, 12)
        track, sector = rng.randrange(tall, TRACKS - tall), rng.randrange(SECTORS)
        for row in range(-tall, tall):
            for i in range(-wide, wide + 1):
                if (row / tall) ** 2 + (i / wide) ** 2 <= 1 and rng.random() < 0.7:
                    yield track + row, sector + i
    for _ in range(3000):
        yield rng.randrange(TRACKS), rng.randrange(SECTORS)


def write(path, positions):
    with open(path, "w") as file:
        file.writelines(f"{track} {sector}\n" for track, sector in positions)


def main(folder, seed="1"):
    rng, folder = random.Random(int(seed)), pathlib.Path(folder)
    folder.mkdir(parents=True, exist_ok=True)
    bad = sorted({(track, sector % SECTORS) for track, sector in flaws(rng)})
    write(folder / "scan", bad)
    write(
        folder / "probes",
        (
            rng.choice(bad) if rng.random() < 0.5 else (rng.randrange(TRACKS), rng.randrange(SECTORS))
            for _ in range(PROBES)
        ),
    )


if __name__ == "__main__":
    main(*sys.argv[1:])
