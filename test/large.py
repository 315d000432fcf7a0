#!/usr/bin/env python3
# Runs the built program on boards far larger than anyone would draw by hand.
import os
import subprocess
import sys
import time

SIZE = int(sys.argv[1]) if len(sys.argv) > 1 else 400


def check(name, copper, legs, verdict, advice, count):
    """`copper` gives the character at a row and a column, from above. `legs` maps those to nets."""
    cells = range(SIZE)
    lines = ["[parts]", "@@.@"]
    lines += ["".join("P" if (row, column) in legs else "." for column in cells) for row in cells]
    lines += ["[copper]", "@.@@".rjust(SIZE)]
    lines += ["".join(copper(row, column) for column in reversed(cells)) for row in cells]
    lines += ["[key]"] + [f"P: p{row}.{column}" for row, column in sorted(legs)]
    lines += ["[nets]"] + [f"N{net}: p{row}.{column}" for (row, column), net in legs.items()]

    start = time.monotonic()
    run = subprocess.run(os.environ["PROGRAM"], input="\n".join(lines), capture_output=True, text=True)
    print(f"{name}: {time.monotonic() - start:.1f} s")
    assert run.returncode == 1, run.stderr
    assert run.stdout.endswith(f"\n{verdict}. Don't etch yet.\n"), run.stdout[-100:]
    assert run.stdout.count(advice) == count, run.stdout.count(advice)


last = SIZE - 1
even = range(0, SIZE, 2)


def snake(row, column):
    return "#" if row % 2 == 0 or column == (last if row % 4 == 1 else 0) else "."


def comb(row, column):
    return "#" if row % 2 == 0 or column == 0 else "."


def halves(row, column):
    return "." if column == SIZE // 2 else "#"


def dots(row, column):
    return "o" if row % 8 == 0 and column % 8 == 0 else "."


check("one long track", snake, {(0, 0): 0, (even[-1], 1): 1}, "1 short and 0 breaks", "Cut the", 1)
check("a signal on each tooth of a comb", comb, {(row, last): row for row in even},
      "1 short and 0 breaks", "No single", 0)
check("solid copper", lambda row, column: "#", {(row, row): row for row in even},
      "1 short and 0 breaks", "No single", 1)
check("two planes", halves, {(0, 0): 0, (last, last): 0}, "0 shorts and 1 break", "Add a wire", 1)
pads = {(row, column): 0 for row in range(0, SIZE, 8) for column in range(0, SIZE, 8)}
check("one net of lone pads", dots, pads, "0 shorts and 1 break", "Add a wire", len(pads) - 1)
