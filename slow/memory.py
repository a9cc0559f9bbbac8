#!/usr/bin/env python3
"""Checks that lengths, checksums and copies take at most 500 MB: python3 slow/memory.py PROGRAM [KIND...]

Each kind of file strains something else that's kept about them. Some of the searches would take
days, so each is stopped after a while. What `run` takes on the same file isn't counted.
"""
import os
import signal
import struct
import subprocess
import sys
import tempfile
import time
from pathlib import Path

max_megabytes = 500
max_seconds = 30
then_crash = "| end: read8 r9 | jne r9, '!', no | abort | no:"


def sound():
    """One field is used for each of 75 million blocks."""
    reader = "read8 r1 | jne r1, 4, no | read32 r2 | top: jlt r2, r1, end | skip r1 | sub r2, r2, r1"
    return reader + "| jmp top" + then_crash, [(b"\4" + struct.pack("<I", 300_000_000), 1), (b"----", 75_000_000)]


def skips():
    """Each byte is skipped by, from every second position, in the opposite of the usual order."""
    reader = """size r5 | mov r2, r5-1 | field: jeq r2, 0, last | sub r2, r2, 1 | seek r2 | read8 r1
        | mov r3, 0 | top: seek r3 | skip r1 | add r3, r3, 2 | jlt r3, r5, top | jmp field
        | last: jlt r5, 16000, no | seek r5-1"""
    return reader + then_crash, [(b"\1", 16_000)]


def reused():
    """Millions of fields are each used twice."""
    reader = "top: read8 r1 | jeq r1, 0, end | skip r1 | skip r1 | jmp top"
    return reader + then_crash, [(b"\1--", 2_990_000), (b"\0", 1)]


def offsets(count=5_900_000):
    """Any cut near the end is counted by millions of fields, and none can be made."""
    size = 4 * count + 100_000
    reader = f"""top: read32 r1 | tell r2 | seek r1 | seek r2 | jlt r2, {4 * count}, top
        | size r2 | jne r2, {size + 1}, no | seek r2-1"""
    return reader + then_crash, [(struct.pack("<I", size), count), (b"-", 100_000)]


def directory():
    """The same with fewer fields, so that many cuts are planned at once."""
    return offsets(10_000)


def products():
    """Millions of products each have three fields."""
    reader = """top: read8 r1 | jeq r1, 0, end | read8 r2 | read8 r3 | mul r1, r1, r2 | mul r1, r1, r3
        | skip r1 | jmp top"""
    return reader + then_crash, [(b"\1\1\1-", 5_900_000), (b"\0", 1)]


def loops():
    """Any of 100,000 comparisons, in the deepest call, might be a loop's test."""
    tests = "jeq r1, 0, no |" * 100_000
    reader = f"read8 r1 | skip 0 | down: add r2, r2, 1 | jeq r2, 256, deep | call down | deep: {tests}"
    return reader + then_crash, [(b"\1", 1)]


def summed(count=12_000_000):
    """Millions of records each have a checksum, and one around them all is checked last."""
    reader = """read32 r8 | top: read8 r1 | jeq r1, 0, last | read8 r2 | read8 r3 | add r1, r1, r2
        | add r7, r7, r1 | jeq r1, r3, top | halt | last: jne r7, r8, no"""
    return reader + then_crash, [(struct.pack("<I", 3 * count), 1), (b"\1\2\3", count), (b"\0", 1)]


def summed_products():
    """The most that lengths take, with as many checksums."""
    reader = """top: read8 r1 | jeq r1, 0, end | read8 r2 | read8 r3 | read8 r4 | add r5, r2, r3
        | jne r4, r5, no | mul r1, r1, r2 | mul r1, r1, r3 | skip r1 | jmp top"""
    return reader + then_crash, [(b"\1\1\1\2-", 5_900_000), (b"\0", 1)]


def summed_offsets(count=5_900_000):
    """Like `offsets`, but each has a checksum that a cut spoils, and the reader has all of its memory."""
    size = 8 * count + 100_000
    reader = f"""memory 65536 | top: read32 r1 | copy 0, 4 | load32 r3, 0 | tell r2 | seek r1 | seek r2
        | xor r1, r1, -1 | jne r1, r3, no | jlt r2, {8 * count}, top
        | size r2 | jne r2, {size + 1}, no | seek r2-1"""
    return reader + then_crash, [(struct.pack("<Ii", size, ~size), count), (b"-", 100_000)]


def summed_directory():
    """The same with few enough to put right."""
    return summed_offsets(10_000)


def copied_products():
    """Like `summed_products`, but each record also has a copy of a length and of its checksum."""
    reader = """top: read8 r1 | jeq r1, 0, end | read8 r2 | read8 r3 | read8 r4 | add r5, r2, r3
        | jne r4, r5, no | read8 r6 | jne r6, r4, no | read8 r6 | jne r6, r3, no | mul r1, r1, r2
        | mul r1, r1, r3 | skip r1 | jmp top"""
    return reader + then_crash, [(b"\1\1\1\2\2\1-", 5_900_000), (b"\0", 1)]


def copied_offsets(count=5_900_000):
    """Like `summed_offsets`, but each offset also has a copy."""
    size = 12 * count + 100_000
    reader = f"""memory 65536 | top: read32 r1 | copy 0, 4 | load32 r3, 0 | read32be r4 | jne r4, r1, no
        | tell r2 | seek r1 | seek r2 | xor r1, r1, -1 | jne r1, r3, no | jlt r2, {12 * count}, top
        | size r2 | jne r2, {size + 1}, no | seek r2-1"""
    entry = struct.pack("<Ii", size, ~size) + struct.pack(">I", size)
    return reader + then_crash, [(entry, count), (b"-", 100_000)]


def copied_sound():
    """Like `sound`, but the field with millions of lengths has a million copies."""
    reader = """read8 r1 | jne r1, 4, no | more: read8 r3 | jeq r3, r1, more | read32 r2
        | top: jlt r2, r1, end | skip r1 | sub r2, r2, r1 | jmp top"""
    size = b"\0" + struct.pack("<I", 23_600_000)
    return reader + then_crash, [(b"\4", 1_000_000), (size, 1), (b"----", 5_900_000)]


def sums():
    """Millions of lengths each add two fields to a product of three."""
    reader = """top: read8 r1 | jeq r1, 0, end | read8 r2 | read8 r3 | read8 r4 | read8 r5 | mul r3, r3, r4
        | mul r3, r3, r5 | add r1, r1, r2 | add r1, r1, r3 | skip r1 | jmp top"""
    return reader + then_crash, [(b"\1\1\1\1\1---", 5_900_000), (b"\0", 1)]


def peak(cores, *arguments):
    """Returns the command's megabytes and seconds."""
    start = time.monotonic()
    command = ["timeout", "--signal=KILL", "--foreground", str(max_seconds), program, *arguments]
    quiet = {"stdout": subprocess.DEVNULL, "stderr": subprocess.DEVNULL}
    child = subprocess.Popen(command, env={**os.environ, "STET_CORES": str(cores)}, **quiet)
    _, status, usage = os.wait4(child.pid, 0)
    assert os.waitstatus_to_exitcode(status) in (0, 128 + signal.SIGKILL), f"{arguments} failed"
    return usage.ru_maxrss * 1024 / 1e6, time.monotonic() - start


program, wanted = sys.argv[1], sys.argv[2:]
worst = 0
kinds = [sound, skips, reused, offsets, directory, products, sums, loops]
kinds += [summed, summed_products, summed_offsets, summed_directory]
for kind in kinds + [copied_products, copied_offsets, copied_sound]:
    if wanted and kind.__name__ not in wanted:
        continue
    with tempfile.TemporaryDirectory() as folder:
        reader, sent, small = (Path(folder, name) for name in ("reader", "sent", "small"))
        text, pieces = kind()
        reader.write_text(text.replace("|", "\n"))
        with open(sent, "wb") as file:
            for piece, count in [*pieces, (b"!", 1)]:
                for done in range(0, count, 100_000):
                    file.write(piece * min(count - done, 100_000))
        base, _ = peak(4, "run", reader, sent)
        for cores, command, *options in (4, "trace"), (4, "reduce", "-o", small), (32, "reduce", "-o", small):
            megabytes, seconds = peak(cores, command, reader, sent, *options)
            worst = max(worst, megabytes - base)
            print(f"{kind.__name__:17}{command:7}{cores:3} cores {megabytes - base:6.0f} MB {seconds:5.1f} s", flush=True)
assert worst <= max_megabytes, f"they took {worst:.0f} MB"
