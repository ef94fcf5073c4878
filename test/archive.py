#!/usr/bin/env python3
# Runs the built program, $PROGRAM, on a nightly archive and on the largest file, and compares what
# it reports with a model that uses Python's own 16-bit floats and exact fractions.
import math
import os
import random
import re
import struct
import subprocess
import zlib
from fractions import Fraction

# For each unit's code: (its size in the working unit, what it reads at the working unit's zero).
UNITS = {
    1: (1, 0), 2: (Fraction(5, 9), 32), 3: (1, 0), 4: (Fraction(1, 60), 0), 5: (1, 0),
    6: (Fraction(5, 9), 0), 7: (60, 0), 8: (Fraction(300, 9), 0), 9: (1, 0), 10: (1, 0),
}

# For each field: (its part, its units, its range, and the thresholds of interlocks inside that).
FIELDS = {
    "ramp": ("segment", [5, 6, 7, 8], (0.25, 15), [2.5, 5]),
    "soak": ("segment", [1, 2], (20, 1300), [1100, 1250]),
    "hold": ("segment", [3, 4], (0, 720), []),
    "speed": ("stage", [9], (10, 1500), [600, 900]),
    "deflocculant": ("batch", [10], (0, 1), []),
    "binder": ("batch", [10], (0, 5), []),
    "fiber": ("batch", [10], (0, 3), []),
    "pore former": ("batch", [10], (0, 20), []),
}
INTERLOCKS = [
    ("soak", 1100, "ramp", 5), ("soak", 1250, "ramp", 2.5),
    ("speed", 600, "fiber", 0), ("speed", 900, "pore former", 0),
]


def any_slot(field):
    """Returns (unit code, bits), often on a limit or right beside one."""
    _, codes, (low, high), thresholds = FIELDS[field]
    code, luck = random.choice(codes), random.random()
    if luck < 0.01:
        return 0, random.randrange(0x10000)
    if luck < 0.03:
        return code, random.choice([0x7C00, 0xFC00, 0x7E00, 0x8000, random.randrange(0x10000)])
    value = random.choice([low, high] + thresholds) if luck < 0.4 else random.uniform(low, high)
    size, zero = UNITS[code]
    (bits,) = struct.unpack("<H", struct.pack("<e", value / size + zero))
    return code, max(bits + random.choice([-1, 0, 0, 1]), 0)


def any_recipe(segments, stages):
    steps = {"segment": segments, "stage": stages, "batch": 1}
    return {field: [any_slot(field) for _ in range(steps[FIELDS[field][0]])] for field in FIELDS}


def save(path, recipe):
    ramps, soaks, holds, *others = recipe.values()
    slots = [slot for group in [*zip(ramps, soaks, holds), *others] for slot in group]
    data = b"PMRX" + struct.pack("<HHH", 1, len(ramps), len(recipe["speed"]))
    data += b"".join(struct.pack("<BH", *slot) for slot in slots)
    with open(path, "wb") as file:
        file.write(data + struct.pack("<I", zlib.crc32(data)))


def working(code, bits):
    (value,) = struct.unpack("<e", struct.pack("<H", bits))
    if code == 0 or not math.isfinite(value):
        return None
    size, zero = UNITS[code]
    return (Fraction(value) - zero) * size


def violations(recipe):
    """Returns the start of each line that a full pass should print."""
    values = {field: [working(*slot) for slot in slots] for field, slots in recipe.items()}
    rules = [(part, [code != 0 for code, _ in recipe[field]]) for field, (part, *_) in FIELDS.items()]
    for field, (part, _, (low, high), _) in FIELDS.items():
        rules.append((part, [value is not None and low <= value <= high for value in values[field]]))
    for trigger, above, limited, at_most in INTERLOCKS:
        repeats = len(values[trigger]) if FIELDS[limited][0] == "batch" else 1
        pairs = zip(values[trigger], values[limited] * repeats)
        kept = [a is not None and b is not None and (a <= above or b <= at_most) for a, b in pairs]
        rules.append((FIELDS[trigger][0], kept))

    return [
        f"rule {number}" + ("" if part == "batch" else f", {part} {step}")
        for number, (part, kept) in enumerate(rules, 1)
        for step, is_kept in enumerate(kept, 1)
        if not is_kept
    ]


def compare(operand, expected):
    for options, count in [([], 1), (["--all"], None)]:
        run = subprocess.run([os.environ["PROGRAM"], *options, operand], capture_output=True)
        assert (run.returncode, run.stderr) == (1, b""), run.stderr
        found = [tuple(line.split(": ")[:2]) for line in run.stdout.decode().splitlines()]
        wanted = [(path, start) for path, starts in expected for start in starts[:count] or ["ok"]]
        assert found == wanted, next(pair for pair in zip(found + [None], wanted + [None])
                                     if pair[0] != pair[1])


random.seed(1)
archive = []
for number in range(20_000):
    path = f"archive/{number // 1000:02}/{number:05}.rcp"
    os.makedirs(os.path.dirname(path), exist_ok=True)
    recipe = any_recipe(random.randint(1, 4), random.randint(1, 3))
    save(path, recipe)
    archive.append((path, violations(recipe)))

# Some recipes pass, and each of the 20 rules is the first that another breaks.
firsts = {re.match(r"rule \d+", starts[0])[0] if starts else "ok" for _, starts in archive}
assert len(firsts) == 21, firsts
compare("archive", archive)

largest = any_recipe(0xFFFF, 0xFFFF)
save("largest.rcp", largest)
compare("largest.rcp", [("largest.rcp", violations(largest))])
