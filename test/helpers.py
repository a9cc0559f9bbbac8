"""What the scripts that time blanking share. A reader's lines are separated by "|"."""
import os
import resource
import subprocess
import time
import zlib
from collections import namedtuple
from pathlib import Path

SIZE = 65_536

# Each of the last two takes the CRC in r6 through the eight bits of a byte.
BIT = "and r7, r6, 1 | shr r6, r6, 1 | jeq r7, 0, even@ | xor r6, r6, 0xedb88320 | even@:"
BITS_IN_LOOP = f"mov r8, 8 | bit: {BIT.replace('@', '')} sub r8, r8, 1 | jne r8, 0, bit"
BITS_UNROLLED = " | ".join(BIT.replace("@", str(n)) for n in range(8))


def check_crc(size, bits=BITS_IN_LOOP):
    """Returns lines that go to `no` unless the next `size` bytes are followed by their CRC."""
    return f"""mov r5, {size} | mov r6, -1 | byte: read8 r4 | xor r6, r6, r4 | {bits}
      sub r5, r5, 1 | jne r5, 0, byte | xor r6, r6, -1 | read32 r3 | jne r3, r6, no"""


def sealed(body):
    return body + zlib.crc32(body).to_bytes(4, "little")


def processor_time():
    used = resource.getrusage(resource.RUSAGE_CHILDREN)
    return used.ru_utime + used.ru_stime


Reduction = namedtuple("Reduction", "small stdout stderr clock_seconds processor_seconds")


def reduce(reader, sent, *options):
    """Has the built program, $PROGRAM, reduce a file."""
    Path("reader.asm").write_text(reader.replace("|", "\n"))
    Path("sent").write_bytes(sent)
    command = [os.environ["PROGRAM"], "reduce", "reader.asm", "sent", "--out", "small", *options]
    clock, processor = time.monotonic(), processor_time()
    done = subprocess.run(command, capture_output=True, text=True, check=True, timeout=120)
    clock, processor = time.monotonic() - clock, processor_time() - processor
    return Reduction(Path("small").read_bytes(), done.stdout, done.stderr, clock, processor)
