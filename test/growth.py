#!/usr/bin/env python3
# Checks that the time that the built program, $PROGRAM, takes grows in step with the table, even
# where most districts are exceptions.
import os
import resource
import subprocess

SMALL = 20_000
LARGE = 8 * SMALL

# Each gives a segment's cells.
SHAPES = {
    "a record number, and districts that are blank together": lambda n: (
        [n] + [n // size if n % 2 else "" for size in (100, 1000, 10_000)]
    ),
    "many split districts": lambda n: [n // 2, n // 4, n % 2, n % 2 + 2 * (n // 4 % 2)],
    "a few districts in many parts": lambda n: [n, n // 2, n % 2, 0],
    "equivalent kinds with different blanks": lambda n: (
        [n, n] + [n // 100 if n % 2 and n != gap else "" for gap in (1, 3)]
    ),
    "a kind that covers a corner of the map": lambda n: [n, n // 2, 0, 1 if n < 10 else ""],
    "many districts that are partly outside a partial kind": lambda n: (
        [n, n // 2, n // 4] + [n // size if n % 4 else "" for size in (100, 1000)]
    ),
    "many districts that are mostly outside a partial kind": lambda n: (
        [n, n // 4, n // 8] + [n // size if n % 4 == 0 or n < 8 else "" for size in (100, 1000)]
    ),
    "a record number, and as many unknown districts as can be": lambda n: (
        [n] + [n // size if n % 20 else "" for size in (100, 1000, 10_000)]
    ),
}


def cpu_seconds(cells_of, count, options):
    lines = [",".join(f"K{at}" for at, _ in enumerate(cells_of(0)))]
    lines += [",".join(map(str, cells_of(n))) for n in range(count)]
    before = resource.getrusage(resource.RUSAGE_CHILDREN).ru_utime
    subprocess.run(
        [os.environ["PROGRAM"], "-", "--tolerance", "100", *options],
        input="\n".join(lines).encode(),
        stdout=subprocess.DEVNULL,
        stderr=subprocess.DEVNULL,
        check=True,
    )
    return resource.getrusage(resource.RUSAGE_CHILDREN).ru_utime - before


# Eight times the table should take 8 times as long, where its square would take 64.
for shape, cells_of in SHAPES.items():
    for options in [
        ["--text"],
        [],
        ["--per", "K1=K2", "--per", "K2=K3"],
        ["--text", "--strays", "/dev/null"],
    ]:
        small, large = (cpu_seconds(cells_of, count, options) for count in (SMALL, LARGE))
        assert large < 24 * small + 1, f"{shape} {options}: {small:.2f} s, then {large:.2f} s"
