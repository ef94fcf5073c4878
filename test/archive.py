#!/usr/bin/env python3
# Runs the built program, $PROGRAM, on a nightly archive and on the largest file, and compares
# every line of its report with a model that uses Python's own 16-bit floats and exact fractions.
import decimal
import functools
import math
import os
import random
import re
import struct
import subprocess
import zlib
from fractions import Fraction

# For each unit's code: (its symbol, its size in the working unit, its reading at that one's zero).
UNITS = {
    1: ("°C", 1, 0),
    2: ("°F", Fraction(5, 9), 32),
    3: ("min", 1, 0),
    4: ("s", Fraction(1, 60), 0),
    5: ("°C/min", 1, 0),
    6: ("°F/min", Fraction(5, 9), 0),
    7: ("°C/s", 60, 0),
    8: ("°F/s", Fraction(300, 9), 0),
    9: ("rpm", 1, 0),
    10: ("%", 1, 0),
}

# For each field: (its part, its units, its range, and the thresholds of interlocks inside that).
# The working unit is the first.
FIELDS = {
    "ramp rate": ("segment", [5, 6, 7, 8], (0.25, 15), [2.5, 5]),
    "soak temperature": ("segment", [1, 2], (20, 1300), [1100, 1250]),
    "hold time": ("segment", [3, 4], (0, 720), []),
    "mixer speed": ("stage", [9], (10, 1500), [600, 900]),
    "deflocculant": ("batch", [10], (0, 1), []),
    "binder": ("batch", [10], (0, 5), []),
    "fiber": ("batch", [10], (0, 3), []),
    "pore former": ("batch", [10], (0, 20), []),
}
INTERLOCKS = [
    ("soak temperature", 1100, "ramp rate", 5), ("soak temperature", 1250, "ramp rate", 2.5),
    ("mixer speed", 600, "fiber", 0), ("mixer speed", 900, "pore former", 0),
]
SIX_DIGITS = decimal.Context(prec=6, rounding=decimal.ROUND_HALF_UP)


def any_slot(field):
    """Returns (unit code, bits), often on a limit or right beside one."""
    _, codes, (low, high), thresholds = FIELDS[field]
    code, luck = random.choice(codes), random.random()
    if luck < 0.01:
        return 0, random.randrange(0x10000)
    if luck < 0.03:
        return code, random.choice([0x7C00, 0xFC00, 0x7E00, 0x8000, random.randrange(0x10000)])
    value = random.choice([low, high] + thresholds) if luck < 0.4 else random.uniform(low, high)
    _, size, zero = UNITS[code]
    (bits,) = struct.unpack("<H", struct.pack("<e", value / size + zero))
    return code, max(bits + random.choice([-1, 0, 0, 1]), 0)


def any_recipe(segments, stages):
    steps = {"segment": segments, "stage": stages, "batch": 1}
    return {field: [any_slot(field) for _ in range(steps[FIELDS[field][0]])] for field in FIELDS}


def save(path, recipe):
    ramps, soaks, holds, *others = recipe.values()
    slots = [slot for group in [*zip(ramps, soaks, holds), *others] for slot in group]
    data = b"PMRX" + struct.pack("<HHH", 1, len(ramps), len(recipe["mixer speed"]))
    data += b"".join(struct.pack("<BH", *slot) for slot in slots)
    with open(path, "wb") as file:
        file.write(data + struct.pack("<I", zlib.crc32(data)))


def stored(bits):
    return struct.unpack("<e", struct.pack("<H", bits))[0]


@functools.cache
def working(code, bits):
    if code == 0 or not math.isfinite(stored(bits)):
        return None
    _, size, zero = UNITS[code]
    return (Fraction(stored(bits)) - zero) * size


@functools.cache
def amount(number, code):
    digits = SIX_DIGITS.create_decimal(float(number) or 0).normalize()  # -0 is shown as 0.
    return f"{digits:f} {UNITS[code][0]}"


def limit(field, number):
    return amount(number, FIELDS[field][1][0])


def shown(field, code, bits):
    if code == 0:
        return "missing"
    if working(code, bits) is None:
        return "not a number" if math.isnan(stored(bits)) else "infinite"
    if code == FIELDS[field][1][0]:
        return amount(stored(bits), code)
    return f"{amount(stored(bits), code)} ({limit(field, working(code, bits))})"


# Each rule is (the fields that it reads, its words, a test of one step's slots).
def required_rule(field):
    return [field], f"{field} must be set", lambda slot: slot[0] != 0


def range_rule(field):
    low, high = FIELDS[field][2]
    words = f"{field} must be from {limit(field, low)} to {limit(field, high)}"
    return [field], words, lambda slot: working(*slot) is not None and low <= working(*slot) <= high


def interlock_rule(trigger, above, limited, at_most):
    def is_kept(trigger_slot, limited_slot):
        a, b = working(*trigger_slot), working(*limited_slot)
        return a is not None and b is not None and (a <= above or b <= at_most)

    effect = f"limits {limited} to {limit(limited, at_most)}" if at_most else f"forbids {limited}"
    return [trigger, limited], f"{trigger} above {limit(trigger, above)} {effect}", is_kept


RULES = [
    *map(required_rule, FIELDS),
    *map(range_rule, FIELDS),
    *(interlock_rule(*interlock) for interlock in INTERLOCKS),
]


def violations(recipe):
    """Returns the lines that a full pass should print, without the file's name."""
    lines = []
    for number, (fields, words, is_kept) in enumerate(RULES, 1):
        part = FIELDS[fields[0]][0]
        for step in range(len(recipe[fields[0]])):
            slots = [recipe[field][0 if FIELDS[field][0] == "batch" else step] for field in fields]
            if not is_kept(*slots):
                place = "" if part == "batch" else f", {part} {step + 1}"
                values = [f"{field} is {shown(field, *slot)}" for field, slot in zip(fields, slots)]
                lines.append(f"rule {number}{place}: {' and '.join(values)}, but {words}")
    return lines


def expect(arguments, exit_code, wanted):
    run = subprocess.run([os.environ["PROGRAM"], *arguments], capture_output=True)
    assert (run.returncode, run.stderr) == (exit_code, b""), (run.returncode, run.stderr)
    found = run.stdout.decode().splitlines()
    assert found == wanted, next(pair for pair in zip(found + [None], wanted + [None])
                                 if pair[0] != pair[1])


def compare(operand, expected):
    for options, count in [([], 1), (["--all"], None)]:
        wanted = [f"{path}: {line}" for path, lines in expected for line in lines[:count] or ["ok"]]
        expect([*options, operand], 1, wanted)


expect(["--rules"], 0, [f"rule {number}: {words}" for number, (_, words, _) in enumerate(RULES, 1)])

random.seed(1)
archive = []
for number in range(20_000):
    path = f"archive/{number // 1000:02}/{number:05}.rcp"
    os.makedirs(os.path.dirname(path), exist_ok=True)
    recipe = any_recipe(random.randint(1, 4), random.randint(1, 3))
    save(path, recipe)
    archive.append((path, violations(recipe)))

# Some recipes pass, and each of the 20 rules is the first that another breaks.
firsts = {re.match(r"rule \d+", lines[0])[0] if lines else "ok" for _, lines in archive}
assert len(firsts) == 21, firsts
compare("archive", archive)

largest = any_recipe(0xFFFF, 0xFFFF)
save("largest.rcp", largest)
compare("largest.rcp", [("largest.rcp", violations(largest))])
