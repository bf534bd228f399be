"""Runs the built program, $PROGRAM, and reads its tables with a decoder written from README.md."""
import os
import struct
import subprocess
import zlib


def run(*arguments, **options):
    command = [os.environ["PROGRAM"], *arguments]
    return subprocess.run(command, check=True, capture_output=True, text=True, **options).stdout


def write_positions(name, positions):
    with open(name, "w") as file:
        file.writelines(f"{track} {sector}\n" for track, sector in positions)


def pack_arguments(tracks, sectors, limit, *options, scan="scan", out="table"):
    arguments = ["pack", scan, "--tracks", tracks, "--sectors", sectors, "--limit", limit, "-o", out, *options]
    return [str(argument) for argument in arguments]


def loss_in(summary):
    return int(summary.split("good sectors lost: ")[1])


def pack(tracks, sectors, limit, *options):
    """Returns the reported loss, and each shape as (track, height, origin, slope, width)."""
    summary = run(*pack_arguments(tracks, sectors, limit, *options))
    with open("table", "rb") as file:
        table = file.read()

    assert len(table) <= limit
    assert table[:9] == b"PDM1" + (tracks - 1).to_bytes(3, "little") + struct.pack("<H", sectors - 1)
    assert table[-4:] == struct.pack("<I", zlib.crc32(table[:-4]))

    shapes, at = [], 9
    while table[at:-4].strip(b"\xff"):
        kind, track = divmod(int.from_bytes(table[at : at + 3], "little"), 1 << 22)
        start, width = struct.unpack_from("<HH", table, at + 3)
        height = int.from_bytes(table[at + 7 : at + 10], "little") if kind > 0 else 0
        fraction, slope = struct.unpack_from("<Hi", table, at + 10) if kind == 2 else (0, 0)
        shapes.append((track, height + 1, start * 65536 + fraction, slope, width + 1))
        at += [7, 10, 16][kind]

    page = options[options.index("--page") + 1] if "--page" in options else 1
    padding = len(table) - 4 - at
    assert len(table) % page == 0 and 0 <= padding < page
    padding_line = f"padding bytes: {padding}\n" if "--page" in options else ""
    assert f"table bytes: {len(table)} of {limit}\n{padding_line}good sectors lost: " in summary

    return loss_in(summary), shapes
