#!/usr/bin/env python3
"""Has the built program, $PROGRAM, blank results of 64 KB, and checks each byte and the time."""
import random
import struct

from helpers import SIZE, check_crc, reduce, sealed

rng = random.Random(1)

# Most of the readers refuse a shorter file at once, so that the reduction itself takes no time.
START = f"size r1 | jlt r1, {SIZE}, no"


def table(blank):
    reader = """memory 65528 | read32 r1 | next: jeq r1, 0, no | jshort 4, no | read32 r2
      store32 r3, r2 | add r3, r3, 4 | sub r1, r1, 1 | jmp next"""
    return reader, struct.pack("<I", 20_000) + rng.randbytes(80_000), bytes([blank]) * SIZE


def one_crc(blank):
    reader = f"{START} | {check_crc(SIZE - 4)} | abort"
    return reader, sealed(rng.randbytes(SIZE - 4)), sealed(bytes([blank]) * (SIZE - 4))


def pages(blank):
    reader = f"""{START} | page: read8 r1 | jne r1, 'P', no | {check_crc(507)}
      jshort 1, bad | jmp page | bad: abort"""
    sent = b"".join(b"P" + sealed(rng.randbytes(507)) for _ in range(128))
    return reader, sent, (b"P" + sealed(bytes([blank]) * 507)) * 128


# The reader needs each record's number, and the whole file's CRC.
def records(blank):
    reader = f"""{START} | {check_crc(SIZE - 4)} | seek 0 | next: read8 r1
      jne r1, r9, no | skip 511 | add r9, r9, 1 | jlt r9, 128, next | abort"""

    def file(fill):
        return sealed(b"".join(bytes([n]) + fill(511) for n in range(128))[: SIZE - 4])

    return reader, file(rng.randbytes), file(lambda size: bytes([blank]) * size)


# The same, but the reader copies the file first, and works in memory.
def in_memory(blank):
    reader = f"""memory {SIZE} | {START} | copy 0, {SIZE} | sum: load8 r1, r2 | add r3, r3, r1
      add r2, r2, 1 | jlt r2, {SIZE - 4}, sum | load32 r4, r2 | jne r3, r4, no | next: shl r2, r9, 6
      load8 r1, r2 | and r2, r9, 255 | jne r1, r2, no | add r9, r9, 1 | jlt r9, 1024, next | abort"""

    def file(fill):
        body = b"".join(bytes([n % 256]) + fill(63) for n in range(1024))[: SIZE - 4]
        return body + struct.pack("<I", sum(body))

    return reader, file(rng.randbytes), file(lambda size: bytes([blank]) * size)


# One instruction reads all of the bytes, and the crash needs each comma.
def text(blank):
    reader = f"""{START} | top: jshort 1, no | read8 r1 | mul r3, r3, 31 | add r3, r3, r1
      jne r1, ',', top | add r2, r2, 1 | jlt r2, 4096, top | abort"""
    sent = b"".join(bytes(rng.choices(b"abcdefghijklmnopqrstuvw", k=15)) + b"," for _ in range(4096))
    return reader, sent, (bytes([blank]) * 15 + b",") * 4096


# No entry can be blanked before its neighbor.
def in_order(blank):
    reader = f"""{START} | next: read32 r1 | jlt r1, r2, no | mov r2, r1 | jshort 4, bad | jmp next
      bad: abort"""
    entries = sorted(rng.getrandbits(32) for _ in range(SIZE // 4))
    return reader, struct.pack(f"<{SIZE // 4}I", *entries), bytes([blank]) * SIZE


# The same under a CRC, whose branches make a few of the entries' bytes unlike the rest.
def sealed_in_order(blank):
    reader = f"""{START} | {check_crc(SIZE - 4)} | seek 0 | next: read32 r1
      jlt r1, r2, no | mov r2, r1 | jshort 8, bad | jmp next | bad: abort"""
    entries = b"".join(struct.pack("<I", n * 262_147) for n in range(SIZE // 4 - 1))
    return reader, sealed(entries), sealed(bytes([blank]) * (SIZE - 4))


# The last byte says whether to check that the others count up.
def flagged(blank):
    reader = f"""{START} | seek {SIZE - 1} | read8 r9 | seek 0 | next: read8 r1 | jne r9, 1, on
      rem r3, r2, 251 | jne r1, r3, no | on: add r2, r2, 1 | jlt r2, {SIZE - 1}, next | abort"""
    return reader, bytes(n % 251 for n in range(SIZE - 1)) + b"\1", bytes([blank]) * SIZE


# Other tests may be sharing the cores. On an idle machine, it would take no longer than either clock says.
def seconds(reduction):
    return min(reduction.clock_seconds, reduction.processor_seconds)


for kind in (table, one_crc, pages, records, in_memory, text, in_order, sealed_in_order, flagged):
    for blank in (120, 255):
        reader, sent, wanted = kind(blank)
        reader += " | no: halt"
        plain, blanked = reduce(reader, sent), reduce(reader, sent, "--blank", str(blank))
        added = seconds(blanked) - seconds(plain)
        print(f"{kind.__name__:15} {blank:3} adds {added:5.2f} s", flush=True)
        assert blanked.small == wanted and blanked.stdout == plain.stdout
        assert blanked.stderr.endswith(f"bytes: {SIZE - wanted.count(blank):,} of 65,536\n")
        assert added < 10
