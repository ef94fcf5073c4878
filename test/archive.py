#!/usr/bin/env python3
# Runs the built program, $PROGRAM, on a nightly archive and on the largest files, under the built-in
# rules and under made-up plants' and amendments. It compares every line of the report with a model
# that uses Python's own 16-bit floats and exact fractions.
import collections
import decimal
import functools
import math
import os
import random
import re
import struct
import subprocess
import zlib
from fractions import Fraction

# `size` is one of it in the working unit, and `zero` is its reading at that unit's zero.
Unit = collections.namedtuple("Unit", "symbol size zero")

# Each unit, by its code in an export.
UNITS = {
    1: Unit("°C", 1, 0),
    2: Unit("°F", Fraction(5, 9), 32),
    3: Unit("min", 1, 0),
    4: Unit("s", Fraction(1, 60), 0),
    5: Unit("°C/min", 1, 0),
    6: Unit("°F/min", Fraction(5, 9), 0),
    7: Unit("°C/s", 60, 0),
    8: Unit("°F/s", Fraction(300, 9), 0),
    9: Unit("rpm", 1, 0),
    10: Unit("%", 1, 0),
}

# `codes` are a field's units, and `working_code` is its working unit. `low` and `high` are its
# built-in range, and `thresholds` are the built-in interlocks' limits inside that.
Field = collections.namedtuple("Field", "part codes working_code low high thresholds")

FIELDS = {
    "ramp rate": Field("segment", [5, 6, 7, 8], 5, 0.25, 15, [2.5, 5]),
    "soak temperature": Field("segment", [1, 2], 1, 20, 1300, [1100, 1250]),
    "hold time": Field("segment", [3, 4], 3, 0, 720, []),
    "mixer speed": Field("stage", [9], 9, 10, 1500, [600, 900]),
    "deflocculant": Field("batch", [10], 10, 0, 1, []),
    "binder": Field("batch", [10], 10, 0, 5, []),
    "fiber": Field("batch", [10], 10, 0, 3, []),
    "pore former": Field("batch", [10], 10, 0, 20, []),
}
INTERLOCKS = [
    ("soak temperature", 1100, "ramp rate", 5), ("soak temperature", 1250, "ramp rate", 2.5),
    ("mixer speed", 600, "fiber", 0), ("mixer speed", 900, "pore former", 0),
]
SIX_DIGITS = decimal.Context(prec=6, rounding=decimal.ROUND_HALF_UP)


def any_value(field, is_on_a_limit):
    """Returns a value in the field's built-in range, in its working unit."""
    low, high = FIELDS[field].low, FIELDS[field].high
    if is_on_a_limit:
        return random.choice([low, high] + FIELDS[field].thresholds)
    return random.uniform(low, high)


def any_slot(field):
    """Returns (unit code, bits), often on a limit or right beside one."""
    code, luck = random.choice(FIELDS[field].codes), random.random()
    if luck < 0.01:
        return 0, random.randrange(0x10000)
    if luck < 0.03:
        return code, random.choice([0x7C00, 0xFC00, 0x7E00, 0x8000, random.randrange(0x10000)])
    value, unit = any_value(field, is_on_a_limit=luck < 0.4), UNITS[code]
    (bits,) = struct.unpack("<H", struct.pack("<e", value / unit.size + unit.zero))
    return code, max(bits + random.choice([-1, 0, 0, 1]), 0)


def any_recipe(segments, stages):
    steps = {"segment": segments, "stage": stages, "batch": 1}
    return {field: [any_slot(field) for _ in range(steps[FIELDS[field].part])] for field in FIELDS}


def save(path, recipe):
    ramps, soaks, holds, *others = recipe.values()
    slots = [slot for group in [*zip(ramps, soaks, holds), *others] for slot in group]
    data = b"PMRX" + struct.pack("<HHH", 1, len(ramps), len(recipe["mixer speed"]))
    data += b"".join(struct.pack("<BH", *slot) for slot in slots)
    with open(path, "wb") as file:
        file.write(data + struct.pack("<I", zlib.crc32(data)))


def stored(bits):
    return struct.unpack("<e", struct.pack("<H", bits))[0]


def converted(number, code):
    return (Fraction(number) - UNITS[code].zero) * UNITS[code].size


@functools.cache
def working(code, bits):
    if code == 0 or not math.isfinite(stored(bits)):
        return None
    return converted(stored(bits), code)


@functools.cache
def amount(number, code):
    digits = SIX_DIGITS.create_decimal(float(number) or 0).normalize()  # -0 is shown as 0.
    return f"{digits:f} {UNITS[code].symbol}"


def shown(field, code, bits):
    if code == 0:
        return "missing"
    if working(code, bits) is None:
        return "not a number" if math.isnan(stored(bits)) else "infinite"
    working_code = FIELDS[field].working_code
    if code == working_code:
        return amount(stored(bits), code)
    return f"{amount(stored(bits), code)} ({amount(working(code, bits), working_code)})"


# `kind` is "required", "range", "interlock", "heating" or "cooling". `fields` are the ones that the
# rule reads, and `test` is given one step's slots for them.
Rule = collections.namedtuple("Rule", "kind fields words test")
Limit = collections.namedtuple("Limit", "words value")
START = "start temperature"


def written(digits, code):
    return Limit(f"{digits} {UNITS[code].symbol}", converted(digits, code))


def built_in(field, number):
    return written(str(number), FIELDS[field].working_code)


def on_numbers(test):
    def test_slots(*slots):
        values = [working(*slot) for slot in slots]
        return all(value is not None for value in values) and test(*values)

    return test_slots


def required_rule(field):
    return Rule("required", [field], f"{field} must be set", lambda slot: slot[0] != 0)


def range_rule(field, low, high):
    words = f"{field} must be from {low.words} to {high.words}"
    return Rule("range", [field], words, on_numbers(lambda value: low.value <= value <= high.value))


def interlock_rule(trigger, above, limited, at_most):
    """With no `at_most`, the limited field is forbidden."""
    effect = f"limits {limited} to {at_most.words}" if at_most else f"forbids {limited}"
    most = at_most.value if at_most else 0
    test = on_numbers(lambda a, b: a <= above.value or b <= most)
    return Rule("interlock", [trigger, limited], f"{trigger} above {above.words} {effect}", test)


def band_rule(direction, low, high, at_most):
    def test(start, soak, ramp):
        overlap = min(max(start, soak), high.value) - max(min(start, soak), low.value)
        is_this_way = soak > start if direction == "heating" else soak < start
        return not (is_this_way and overlap > 0 and ramp > at_most.value)

    words = f"{direction} between {low.words} and {high.words} limits ramp rate to {at_most.words}"
    return Rule(direction, [START, "soak temperature", "ramp rate"], words, on_numbers(test))


REQUIRED = list(enumerate(map(required_rule, FIELDS), 1))
RULES = REQUIRED + list(enumerate([
    *(range_rule(name, built_in(name, field.low), built_in(name, field.high))
      for name, field in FIELDS.items()),
    *(interlock_rule(a, built_in(a, above), b, built_in(b, most) if most else None)
      for a, above, b, most in INTERLOCKS),
], 9))


def source(field):
    return "soak temperature" if field == START else field


def slot_at(recipe, field, step):
    if field == START:
        return recipe["soak temperature"][step - 1] if step else (1, 0x4D00)  # 20 °C
    return recipe[field][0 if FIELDS[field].part == "batch" else step]


def violations(recipe, rules):
    """Returns the lines that a full pass should print, without the file's name."""
    lines = []
    for number, rule in rules:
        stepped = [source(field) for field in rule.fields if FIELDS[source(field)].part != "batch"]
        for step in range(len(recipe[stepped[0]]) if stepped else 1):
            slots = [slot_at(recipe, field, step) for field in rule.fields]
            if not rule.test(*slots):
                place = f", {FIELDS[stepped[0]].part} {step + 1}" if stepped else ""
                *earlier, last = [f"{field} is {shown(source(field), *slot)}"
                                  for field, slot in zip(rule.fields, slots)]
                values = f"{', '.join(earlier)} and {last}" if earlier else last
                lines.append(f"rule {number}{place}: {values}, but {rule.words}")
    return lines


def any_limit(field):
    """Returns a limit in any unit, often on or beside a value that the recipes use."""
    code, luck = random.choice(FIELDS[field].codes), random.random()
    value, unit = any_value(field, is_on_a_limit=luck < 0.6), UNITS[code]
    steps = round((Fraction(value) / unit.size + unit.zero) * 10_000) + random.choice([-1, 0, 0, 1])
    steps = random.choice([0, 655_040_000]) if luck > 0.95 else max(steps, 0)
    digits = f"{steps // 10_000}.{steps % 10_000:04}"
    return written(random.choice([digits, digits.rstrip("0").rstrip("."), "0" + digits]), code)


def any_ends(field):
    return sorted([any_limit(field), any_limit(field)], key=lambda end: end.value)


def any_interlock(a, b):
    is_forbidden = FIELDS[b].part == "batch" and random.random() < 0.3
    return interlock_rule(a, any_limit(a), b, None if is_forbidden else any_limit(b))


def any_rule():
    while True:
        a, b = random.sample(list(FIELDS), 2)
        low, high = any_ends("soak temperature")
        luck = random.random()
        if luck < 0.1:
            return range_rule(a, *any_ends(a))
        if luck < 0.5 and low.value < high.value:
            return band_rule(random.choice(["heating", "cooling"]), low, high, any_limit("ramp rate"))
        if {FIELDS[a].part, FIELDS[b].part} != {"segment", "stage"}:
            return any_interlock(a, b)


def any_plant(count):
    """Returns that many rules of a plant's own. Each field has a wide range, so some recipes pass."""
    rules = [range_rule(name, built_in(name, 0), written("65504", random.choice(field.codes)))
             for name, field in FIELDS.items()]
    rules += [any_rule() for _ in range(count - len(rules))]
    random.shuffle(rules)
    return list(zip(sorted(random.sample(range(9, 1000), count)), rules))


def are_alike(a, b):
    return a.kind == b.kind and a.fields == b.fields


def any_like(rule):
    if rule.kind == "range":
        return range_rule(*rule.fields, *any_ends(*rule.fields))
    if rule.kind == "interlock":
        return any_interlock(*rule.fields)
    while True:
        low, high = any_ends("soak temperature")
        if low.value < high.value:
            return band_rule(rule.kind, low, high, any_limit("ramp rate"))


def any_amendment(earlier, count):
    """Returns up to that many rules. Many take an earlier rule's number, mostly with a like rule,
    and some have zeros."""
    used = dict(earlier)
    numbers = {random.choice([random.choice(list(used)), random.randrange(9, 1000)])
               for _ in range(count)}
    return [("0" * random.randrange(3) + str(number),
             any_like(used[number]) if number in used and random.random() < 0.8 else any_rule())
            for number in sorted(numbers)]


def amended(earlier, amendment):
    by_value = {int(number): (number, rule) for number, rule in earlier + amendment}
    return [by_value[value] for value in sorted(by_value)]


def fault(earlier, amendment):
    """Returns why the amendment should be refused, if it should."""
    if not amendment:
        return "it's empty, with neither a rule nor a comment"
    for line, (number, rule) in enumerate(amendment, 1):
        lost = dict(earlier).get(int(number))
        if lost and not are_alike(lost, rule):
            return (f"line {line}: this isn't like the rule that it would replace, "
                    f"rule {int(number)}: {lost.words}")


def listing(rules):
    return [f"rule {number}: {rule.words}" for number, rule in rules]


def save_lines(path, lines):
    with open(path, "wb") as file:
        file.write("".join(f"{line}\n" for line in lines).encode())


def expect(arguments, exit_code, wanted):
    run = subprocess.run([os.environ["PROGRAM"], *arguments], capture_output=True)
    assert (run.returncode, run.stderr) == (exit_code, b""), (run.returncode, run.stderr)
    found = run.stdout.decode().splitlines()
    assert found == wanted, next(pair for pair in zip(found + [None], wanted + [None])
                                 if pair[0] != pair[1])


def expect_refusal(arguments, message):
    run = subprocess.run([os.environ["PROGRAM"], *arguments], capture_output=True)
    assert (run.returncode, run.stdout) == (2, b""), run
    assert run.stderr.decode() == f"recipe-check: {message}\n", run


def compare(arguments, recipes, rules):
    """Returns the kinds of result that were seen: "ok", or the rule that's broken first."""
    expected = [(path, violations(recipe, rules)) for path, recipe in recipes]
    for options, count in [([], 1), (["--all"], None)]:
        wanted = [f"{path}: {line}" for path, lines in expected for line in lines[:count] or ["ok"]]
        expect([*options, *arguments], 1, wanted)
    return {re.match(r"rule \d+", lines[0])[0] if lines else "ok" for _, lines in expected}


expect(["--rules"], 0, listing(RULES))

random.seed(1)
archive = []
for number in range(20_000):
    path = f"archive/{number // 1000:02}/{number:05}.rcp"
    os.makedirs(os.path.dirname(path), exist_ok=True)
    recipe = any_recipe(random.randint(1, 4), random.randint(1, 3))
    save(path, recipe)
    archive.append((path, recipe))

# Some recipes pass, and each of the 20 rules is the first that another breaks.
firsts = compare(["archive"], archive, RULES)
assert len(firsts) == 21, firsts

largest = any_recipe(0xFFFF, 0xFFFF)
save("largest.rcp", largest)
compare(["largest.rcp"], [("largest.rcp", largest)], RULES)

# What --rules prints gives the same reports, for the built-in rules and for a plant's.
save_lines("listed.txt", listing(RULES))
compare(["--plant", "listed.txt", "archive/00"], archive[:1000], RULES)

for folder in range(20):
    own = any_plant(9 + folder)
    save_lines("plant.txt", listing(own))
    save_lines("listed.txt", listing(REQUIRED + own))
    for plant in ["plant.txt", "listed.txt"]:
        expect(["--plant", plant, "--rules"], 0, listing(REQUIRED + own))
        recipes = archive[1000 * folder:1000 * folder + 300]
        firsts = compare(["--plant", plant, *(path for path, _ in recipes)], recipes, REQUIRED + own)
        assert "ok" in firsts or folder > 2, firsts

# The largest plant's file has every number, and a comment that fills it.
own = any_plant(991)
room = 1_000_000 - sum(len(line.encode()) + 1 for line in listing(own))
save_lines("plant.txt", ["#" * (room - 1), *listing(own)])
assert os.path.getsize("plant.txt") == 1_000_000
long = any_recipe(100, 100)
save("long.rcp", long)
compare(["--plant", "plant.txt", "long.rcp"], [("long.rcp", long)], REQUIRED + own)

save_lines("plant.txt", ["#" * room, *listing(own)])
expect_refusal(["--plant", "plant.txt", "long.rcp"], "plant.txt: it's too large")

# Amendments to the built-in rules and to plants'. What --rules prints gives the same reports.
outcomes = set()
for turn in range(60):
    has_plant = turn % 2 == 1
    earlier = any_plant(8 + turn // 2) if has_plant else RULES[8:]
    amendment = any_amendment(earlier, turn % 7)
    save_lines("plant.txt", listing(earlier))
    save_lines("amend.txt", listing(amendment))
    options = ["--amend", "amend.txt"] + (["--plant", "plant.txt"] if has_plant else [])
    rules = REQUIRED + amended(earlier, amendment)
    recipes = archive[100 * turn:100 * turn + 100]
    paths = [path for path, _ in recipes]
    reason = fault(earlier, amendment)
    outcomes.add((has_plant, bool(amendment), bool(reason)))
    if reason:
        expect_refusal(options + paths, f"amend.txt: {reason}")
        continue

    expect([*options, "--rules"], 0, listing(rules))
    compare(options + paths, recipes, rules)
    save_lines("listed.txt", listing(rules))
    compare(["--plant", "listed.txt", *paths], recipes, rules)

# With and without a plant's file, some amendments were used, some were empty and some were unlike.
assert len(outcomes) == 6, outcomes

# The largest amendment replaces every rule of the largest plant's file.
save_lines("plant.txt", ["#" * (room - 1), *listing(own)])
amendment = [(number, any_like(rule)) for number, rule in own]
room = 1_000_000 - sum(len(line.encode()) + 1 for line in listing(amendment))
save_lines("amend.txt", ["#" * (room - 1), *listing(amendment)])
assert os.path.getsize("amend.txt") == 1_000_000
arguments = ["--plant", "plant.txt", "--amend", "amend.txt", "long.rcp"]
compare(arguments, [("long.rcp", long)], REQUIRED + amendment)

save_lines("amend.txt", ["#" * room, *listing(amendment)])
expect_refusal(arguments, "amend.txt: it's too large")
