#!/usr/bin/env python3
# Mends boards of 100 by 100 cells with 200 breaks, or with many or long wrong tracks. Another size
# can be given.
import os
import random
import subprocess
import sys
import time

SIZE = int(sys.argv[1]) if len(sys.argv) > 1 else 100
NETS = 2 * SIZE
CELLS = [(row, column) for row in range(SIZE) for column in range(SIZE)]
rng = random.Random(1)


def run(file, *options):
    return subprocess.run([os.environ["PROGRAM"], *options], input=file, capture_output=True, text=True)


def check(name, copper, legs, passes=False):
    """`copper` and `legs` map a row and a column, from above, to a character and to a net."""
    cells = range(SIZE)
    lines = ["[parts]", "@@.@".rjust(SIZE // 2 + 1)]
    lines += ["".join("P" if (row, column) in legs else "." for column in cells) for row in cells]
    lines += ["[copper]", "@.@@".rjust(SIZE - SIZE // 2 + 3)]
    lines += ["".join(copper.get((row, column), ".") for column in reversed(cells)) for row in cells]
    lines += ["[key]"] + [f"P: p{row}.{column}" for row, column in sorted(legs)]
    lines += ["[nets]"] + [f"N{net}: p{row}.{column}" for (row, column), net in legs.items()]

    start = time.monotonic()
    mended = run("\n".join(lines), "--mend")
    seconds = time.monotonic() - start
    assert mended.returncode in (0, 1), mended.stderr[-500:]
    verdict = mended.stderr.splitlines()[-1]
    print(f"{name}: {seconds:.1f} s, {mended.stderr.count('Laid a track')} tracks, "
          f"{mended.stderr.count('Added wire')} wires. {verdict}")
    checked = run(mended.stdout)
    assert checked.returncode == mended.returncode == (0 if passes else 1)
    assert checked.stdout.endswith(verdict + "\n")
    assert run(mended.stdout, "--mend").stdout == mended.stdout

    # These take a second or two. The limit leaves room for a slow and busy machine.
    assert SIZE > 100 or seconds < 20
    return mended.stdout.split("[copper]")[1].split("[key]")[0]


def pads(legs):
    return {cell: "o" for cell in legs}


def scattered(pins_per_net, cells=CELLS):
    return {cell: at // pins_per_net for at, cell in enumerate(rng.sample(cells, NETS * pins_per_net))}


gaps = [(row, column) for row in range(2, SIZE, 4) for column in range(0, SIZE - 9, 12)][:NETS]
pairs = {(row, column + step): net for net, (row, column) in enumerate(gaps) for step in (0, 9)}
check("a short gap in each net", pads(pairs), pairs, passes=True)
check("pins anywhere, and no copper", {}, scattered(2))
five = scattered(5)
check("five pins in each net", pads(five), five)
one_net = dict.fromkeys(scattered(1), 0)
check("one net of lone pads", pads(one_net), one_net, passes=True)

for density in (0.1, 0.3, 0.5):
    legs = scattered(2)
    litter = {cell: rng.choice("-|-|+#o") for cell in CELLS if rng.random() < density}
    check(f"stray copper on {density:.0%} of the board", litter | pads(legs), legs)

# No track gets through the wall, or past the holes above it, so every search fills the board.
middle = SIZE // 2
left = rng.sample([cell for cell in CELLS if cell[1] < middle - 1], NETS)
right = rng.sample([cell for cell in CELLS if cell[1] > middle + 1], NETS)
legs = {cell: at % NETS for at, cell in enumerate(left + right)}
wall = {(row, middle): "#" for row in range(SIZE)}
check("a wall across every net", wall | pads(legs), legs | {(0, middle): "wall"})

# Most of these pads have only a place or two for a wire's end.
chips = [(row, column) for row, column in CELLS if row % 8 in (2, 4) and column % 12 < 9]
legs = dict.fromkeys(chips[:SIZE * 20], None) | scattered(4, chips[:SIZE * 20])
legs = {cell: f"_{cell[0]}_{cell[1]}" if net is None else net for cell, net in legs.items()}
check("rows of chips", pads(legs), legs)

# Each pair of pads shares its one place for a wire's end, so each wire to the plane is refused.
copper = {cell: "#" for cell in CELLS if cell[0] >= middle}
legs = {(SIZE - 1, 0): "plane"}
boxes = [(row, column) for row in range(3, middle - 2, 3) for column in range(2, SIZE - 2, 3)]
for at, (row, column) in enumerate(boxes[:2 * NETS]):
    walls = [(row + down, column + right) for down in (-2, -1, 0, 1) for right in (-2, -1, 0, 1)]
    legs |= {cell: f"_{cell[0]}_{cell[1]}" for cell in walls if cell != (row, column)}
    pair = {(row, column - 1): "plane", (row - 1, column): at // 2}
    legs |= pair
    copper |= pads(pair)
check("a plane that may not be wired", copper, legs)


def track_cells(drawing):
    return sum(drawing.count(symbol) for symbol in "-|+")


last = SIZE - 1
rows = range(0, SIZE, 2)
snake = {(row, column): "+" if column in (0, last) else "-" for row in rows for column in range(SIZE)}
snake |= {(row + 1, last if row % 4 == 0 else 0): "|" for row in rows[:-1]}
legs = {(0, 0): 0, (rows[-1], 0 if rows[-1] % 4 else last): 1}
assert track_cells(check("one wrong track all over the board", snake | pads(legs), legs, passes=True)) == 0

# Each track runs under a leg that needs two of its cells.
starts = [(row, column) for row in rows for column in range(0, SIZE - 6, 8)]
copper = {(row, column + step): "o-----o"[step] for row, column in starts for step in range(7)}
legs = {(row, column + step): f"{row}_{column}_{step // 6}" for row, column in starts for step in (0, 2, 6)}
assert track_cells(check("wrong tracks that run on from right ones", copper, legs, passes=True)) == 2 * len(starts)

# Each branch is a place where a correct join might be lost. None is, and the branches stay.
plane = {cell: "#" for cell in CELLS if cell[1] < middle}
rows = range(0, last, 5)
copper = {(row, column): "-" for row in rows for column in range(middle, last)}
branches = {(row + 1, column): "|" for row in rows for column in range(middle + 1, last, 2)}
legs = {(row, last): row for row in rows} | {(0, 0): "plane", (last, 0): "plane"}
left = check("wrong tracks with branches, from a plane", plane | copper | branches | pads(legs), legs, passes=True)
assert track_cells(left) == len(branches)
