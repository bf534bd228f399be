#!/usr/bin/env python3
"""Meddles with a scan that the built program, $PROGRAM, has read and is still packing. A simulated
machine can't redirect standard input from a file. It starts in an empty folder."""
import os
import pathlib
import random
import signal
import subprocess
import sys
import time

from tables import write_positions

if not os.path.exists("/proc/self/io"):
    pathlib.Path(os.environ["SKIP_FILE"]).write_text("it needs /proc, to tell when the scan has been read")
    sys.exit()

PACK = 'exec "$PROGRAM" pack --tracks 1000 --sectors 2000 --limit 512 --out table'
scan, table = pathlib.Path("scan"), pathlib.Path("table")


def bytes_read(process):
    return int(pathlib.Path(f"/proc/{process.pid}/io").read_text().split()[1])


def pack(command, meddle):
    """Returns the exit code, both outputs and the table. The spots take a while to merge, and the
    comment is longer than all else that the program reads."""
    rng = random.Random(1)
    write_positions("scan", ((rng.randrange(1000), rng.randrange(2000)) for _ in range(3000)))
    scan.write_text("# a header\n" + scan.read_text() + "#" * 1_000_000 + "\n")
    os.utime(scan, (9, 9))
    table.write_text("PDM1")

    process = subprocess.Popen(command, shell=True, stdout=subprocess.PIPE, stderr=subprocess.PIPE, text=True)
    while bytes_read(process) < 500_000 and process.poll() is None:
        time.sleep(0.001)

    process.send_signal(signal.SIGSTOP)
    try:
        subprocess.run(meddle, shell=True, check=True)
    finally:
        process.send_signal(signal.SIGCONT)

    output, errors = process.communicate()
    return process.returncode, output, errors, table.read_bytes()


as_it_was = pack(f"{PACK} scan", "true")
assert as_it_was[0] == 0
refused = 1, "", "platter: the scan changed while it was being packed\n", b"PDM1"

for command in [
    f"{PACK} scan",
    f"{PACK} - < scan",
    f"{PACK} - <> scan",
    f"{PACK} /dev/stdin < scan",
    f"{{ read -r header; {PACK} -; }} < scan",
]:
    for meddle, expected in [
        ("printf '##' 1<> scan", refused),
        ("mv scan moved; echo 9 9 >> moved", refused),
        ("echo 9 9 > other; mv other scan", as_it_was),
    ]:
        assert pack(command, meddle) == expected, (command, meddle)

# A pipe's time changes whenever it's written to.
os.mkfifo("pipe")
for source in ["pipe", "- < pipe"]:
    command = f"{{ head -n 9 scan; sleep 0.1; tail -n +10 scan; }} > pipe & {PACK} {source}"
    assert pack(command, "true") == as_it_was, command
