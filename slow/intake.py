#!/usr/bin/env python3
"""Times the built program on a day's intake: python3 slow/intake.py FOLDER PROGRAM...

The seven files are made in FOLDER, unless they're there already. Each program's best time of three
is printed, with its peak memory. All the programs have to give the same small file and fault.
"""
import os
import subprocess
import sys
import time
from pathlib import Path

here = Path(__file__).resolve().parent
examples = here.parent / "examples"
loads = {"drawing": 200, "text": 100, "archive": 100, "table": 1, "chunks": 1, "sealed": 20, "pages": 20}


def make(kind, path):
    maker = [examples / "make_drawing.py"] if kind == "drawing" else [here / "intake/make.py", kind]
    with open(path, "wb") as file:
        subprocess.run([sys.executable, *maker, str(loads[kind])], stdout=file, check=True)


def reduce(program, reader, path):
    """Returns the seconds, the megabytes and the answer."""
    small = path.with_suffix(".small")
    start = time.monotonic()
    command = [program, "reduce", reader, path, "--out", small]
    child = subprocess.Popen(command, stdout=subprocess.PIPE, stderr=subprocess.DEVNULL)
    fault = child.stdout.read()
    _, status, usage = os.wait4(child.pid, 0)
    assert status == 0, f"{program} failed on {path}"
    return time.monotonic() - start, usage.ru_maxrss / 1024, (fault, small.read_bytes())


folder, programs = Path(sys.argv[1]), sys.argv[2:]
folder.mkdir(exist_ok=True)
for kind in loads:
    if not (folder / kind).exists():
        make(kind, folder / kind)
    reader = (examples if kind == "drawing" else here / "intake") / f"{kind}.asm"
    runs = [min(reduce(program, reader, folder / kind) for _ in range(3)) for program in programs]
    print(f"{kind:8}", *(f"{seconds:8.3f} s {size:5.0f} MB" for seconds, size, _ in runs), flush=True)
    assert all(run[2] == runs[0][2] for run in runs), "the answers differ"
