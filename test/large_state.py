#!/usr/bin/env python3
# large_state.py [DISTRICTS]
#
# Runs the built program on a state whose blocks are named as the Census Bureau names them. The
# blocks form a grid, and each district is a band of rows. The default has enough names that they're
# searched for in more than one batch. The bill is then redrafted with tracts and lists, and again
# with remainders, and has to get the same report.
import os
import re
import subprocess
import sys
import textwrap
import time
from fractions import Fraction
from itertools import groupby

DISTRICTS = int(sys.argv[1]) if len(sys.argv) > 1 else 6
ROWS_EACH, COLUMNS = 5, 900
BLOCKS_EACH = ROWS_EACH * COLUMNS
BLOCKS = DISTRICTS * BLOCKS_EACH


def tract(block):
    return f"{block // 400 + 1}" + ["", ".01", ".02", ".10"][block // 100 % 4]


def block_number(block):
    return 1000 + block % 100


def name(block):
    return f"Block {block_number(block)}, Block Group 1, Census Tract {tract(block)}, Example County"


def population(block):
    return block * 7919 % 89


with open("units.csv", "w") as units, open("touching.csv", "w") as touching:
    units.write("name,population,tract_name,block_number\n")
    touching.write("unit,neighbor\n")
    for block in range(BLOCKS):
        units.write(f'"{name(block)}",{population(block)},Tract {tract(block)},{block_number(block)}\n')
        if block % COLUMNS > 0:
            touching.write(f'"{name(block)}","{name(block - 1)}"\n')
        if block >= COLUMNS:
            touching.write(f'"{name(block)}","{name(block - COLUMNS)}"\n')

# The bill has three mistakes: the last block is moved to District 1, the first is in District 2 as
# well, and the second is left out.
bands = [list(range(start, start + BLOCKS_EACH)) for start in range(0, BLOCKS, BLOCKS_EACH)]
bands[0].append(bands[-1].pop())
bands[1].append(0)
bands[0].remove(1)
with open("bill.txt", "w") as bill:
    for number, band in enumerate(bands, 1):
        bill.write(f"SECTION {number}. District {number} consists of ")
        for at in range(0, len(band), 500):
            bill.write(textwrap.fill("; ".join(map(name, band[at:at + 500])), 72) + ";\n")


def check(bill):
    start = time.monotonic()
    run = subprocess.run(
        [os.environ["PROGRAM"], bill, "units.csv", "touching.csv"], capture_output=True, text=True
    )
    print(f"{bill}: {time.monotonic() - start:.1f} s")
    assert (run.returncode, run.stderr) == (1, ""), (run.returncode, run.stderr)
    return run.stdout


report = check("bill.txt")
lines = report.splitlines()
ideal = Fraction(sum(map(population, range(BLOCKS))), DISTRICTS)
for number, band in enumerate(bands, 1):
    counted = [block for block in band if block != 0]
    people = sum(map(population, counted))
    label, count, total, *deviation, _, contiguous = lines[3 + number].replace(",", "").split()
    assert (int(label), int(count), int(total)) == (number, len(counted), people), lines[3 + number]
    sign = -1 if deviation[0].startswith("-") else 1
    assert sign * sum(abs(Fraction(part)) for part in deviation) == people - ideal, lines[3 + number]
    assert contiguous == ("no" if number == 1 else "yes"), lines[3 + number]

findings = lines[5 + DISTRICTS:]
assert findings[0].startswith(f"error: {name(0)} (population 0) is named in District 1 (line 1) and District 2 (")
assert findings[1:] == [
    f"error: {name(1)} (population {population(1)}) is named in no district",
    "error: District 1 isn't contiguous: it's in 2 pieces",
    f"  - {name(2)} and {BLOCKS_EACH - 3:,} other units",
    f"  - {name(BLOCKS - 1)}",
    "3 errors.",
], findings


# Names some blocks of one tract. Whole tracts take each style in turn.
def shorthand(blocks):
    label, numbers = tract(blocks[0]), [block_number(block) for block in blocks]
    listed = f"Tract {label}: Blocks " + ", ".join(map(str, numbers))
    if len(blocks) < 100:
        return listed

    return [
        listed,
        f"Tract {label}",
        f"Tracts {label}",
        f"Tract {label} Block 1000 through 1049, and 1050-1099",
        f"Tract {label} except Blocks 1098 and 1099; Tract {label}, Blocks 1098 to 1099",
    ][blocks[0] // 100 % 5]


# Like shorthand, but with a remainder. The first tract has none, as it would take the block that's
# left out, and District 1 lists its one block of the last.
def with_remainder(blocks):
    if blocks[0] < 100 or len(blocks) == 1:
        return shorthand(blocks)

    label = tract(blocks[0])
    return [
        f"the remainder of Tract {label}",
        f"Tract {label}: Blocks 1000-1049, and the balance of Census Tract {label}",
        f"Tract {label} except Blocks 1050-1099, and the rest of Tract {label}",
    ][blocks[0] // 100 % 3]


for file, draft in [("lists.txt", shorthand), ("remainders.txt", with_remainder)]:
    with open(file, "w") as bill:
        for number, band in enumerate(bands, 1):
            mentions = "; ".join(draft(list(blocks)) for _, blocks in groupby(band, tract))
            bill.write(textwrap.fill(f"SECTION {number}. District {number} consists of {mentions}.", 72) + "\n")

    assert re.sub(r"line \d+", "", check(file)) == re.sub(r"line \d+", "", report)
