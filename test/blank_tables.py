#!/usr/bin/env python3
"""Has the built program, $PROGRAM, blank sorted tables of 64 KB under a checksum, and checks each byte
and the time. It draws the keys, the blank, and how the reader goes about it."""
import random
import sys

from helpers import BITS_IN_LOOP, BITS_UNROLLED, SIZE, check_crc, reduce, sealed


def draw_keys(rng, count, limit):
    low = rng.randrange(limit)
    low, high = rng.choice([(0, limit), (0, low + 1), (low, limit), (low, min(low + 3, limit))])
    if rng.random() < 0.5:
        return [low + n * (high - low) // count for n in range(count)]
    return sorted(rng.randrange(low, high) for _ in range(count))


def draw_table(rng, blank):
    width, order = rng.choice([1, 2, 4, 4]), rng.choice(["little", "big"])
    limit = 256**width

    # Each begins a pass over the table, and puts its next entry in r1.
    start, get = rng.choice([
        ("seek 0", f"read{8 * width}{'be' if order == 'big' and width > 1 else ''} r1"),
        ("seek 0", "call get") if order == "big" else (
            "seek 0 | move: read8 r1 | store8 r9, r1 | add r9, r9, 1 | jlt r9, 65536, move",
            f"load{8 * width} r1, r10"),
    ])
    get += f" | add r10, r10, {width}"

    # The table may begin with a magic number, and may end with a mark.
    first, last = rng.choice([[], [limit // 3]]), rng.choice([[], [limit - 2]])
    keys = draw_keys(rng, (SIZE - 4) // width - len(first + last), limit - 2)
    is_falling = rng.random() < 0.3
    reader = f"""memory {SIZE} | size r1 | jlt r1, {SIZE}, no
      {check_crc(SIZE - 4, rng.choice([BITS_IN_LOOP, BITS_UNROLLED]))} | {start} | mov r2, {-is_falling}
      {f"{get} | jne r1, {first[0]}, no" if first else ""}
      {rng.choice(["", f"{get} | mov r2, r1"])}
      next: {get} | {f"jeq r1, {last[0]}, bad" if last else ""}
      {"jgt" if is_falling else "jlt"} r1, r2, no
      {rng.choice(["", "jne r1, r2, new | add r11, r11, 1 | new:"])}
      mov r2, r1 | jlt r10, {SIZE - 4}, next | {"halt" if last else ""} | bad: abort
      get: mov r1, 0 | {"call get_byte | " * width} ret
      get_byte: read8 r3 | shl r1, r1, 8 | or r1, r1, r3 | ret | no: halt"""

    def file(entries):
        return sealed(b"".join(key.to_bytes(width, order) for key in first + entries + last))

    return reader, file(sorted(keys, reverse=is_falling)), file([limit // 255 * blank] * len(keys))


for seed in map(int, sys.argv[1:] or range(24)):
    rng = random.Random(seed)
    blank = rng.choice([0, 120, 255, rng.randrange(86, 254)])
    reader, sent, wanted = draw_table(rng, blank)
    blanked = reduce(reader, sent, "--blank", str(blank))

    # It goes by processor time, since other tests may be sharing the cores.
    print(f"seed {seed:2}, blank {blank:3} takes {blanked.processor_seconds:5.2f} s", flush=True)
    assert blanked.small == wanted and blanked.processor_seconds < 10
