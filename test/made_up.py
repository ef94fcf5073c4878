# Makes up recipes, plants' rules and amendments at random, in the forms that model.py describes.
import random
import struct
from fractions import Fraction

from model import FIELDS, UNITS, band_rule, built_in, interlock_rule, range_rule, written


def any_value(field, is_on_a_limit):
    """Returns a value in the field's built-in range, in its working unit."""
    low, high = FIELDS[field].low, FIELDS[field].high
    if is_on_a_limit:
        return random.choice([low, high] + FIELDS[field].thresholds)
    return random.uniform(low, high)


def any_slot(field):
    """Returns (unit code, bits), often on a limit or right beside one."""
    code, luck = random.choice(FIELDS[field].codes), random.random()
    if luck < 0.01:
        return 0, random.randrange(0x10000)
    if luck < 0.03:
        return code, random.choice([0x7C00, 0xFC00, 0x7E00, 0x8000, random.randrange(0x10000)])
    value, unit = any_value(field, is_on_a_limit=luck < 0.4), UNITS[code]
    (bits,) = struct.unpack("<H", struct.pack("<e", value / unit.size + unit.zero))
    return code, max(bits + random.choice([-1, 0, 0, 1]), 0)


def any_recipe(segments, stages):
    steps = {"segment": segments, "stage": stages, "batch": 1}
    return {field: [any_slot(field) for _ in range(steps[FIELDS[field].part])] for field in FIELDS}


def any_limit(field):
    """Returns a limit in any unit, often on or beside a value that the recipes use."""
    code, luck = random.choice(FIELDS[field].codes), random.random()
    value, unit = any_value(field, is_on_a_limit=luck < 0.6), UNITS[code]
    steps = round((Fraction(value) / unit.size + unit.zero) * 10_000) + random.choice([-1, 0, 0, 1])
    steps = random.choice([0, 655_040_000]) if luck > 0.95 else max(steps, 0)
    digits = f"{steps // 10_000}.{steps % 10_000:04}"
    return written(random.choice([digits, digits.rstrip("0").rstrip("."), "0" + digits]), code)


def any_ends(field):
    return sorted([any_limit(field), any_limit(field)], key=lambda end: end.value)


def any_interlock(a, b):
    is_forbidden = FIELDS[b].part == "batch" and random.random() < 0.3
    return interlock_rule(a, any_limit(a), b, None if is_forbidden else any_limit(b))


def any_rule():
    while True:
        a, b = random.sample(list(FIELDS), 2)
        low, high = any_ends("soak temperature")
        luck = random.random()
        if luck < 0.1:
            return range_rule(a, *any_ends(a))
        if luck < 0.5 and low.value < high.value:
            return band_rule(random.choice(["heating", "cooling"]), low, high, any_limit("ramp rate"))
        if {FIELDS[a].part, FIELDS[b].part} != {"segment", "stage"}:
            return any_interlock(a, b)


def any_plant(count):
    """Returns that many rules of a plant's own. Each field has a wide range, so some recipes pass."""
    rules = [range_rule(name, built_in(name, 0), written("65504", random.choice(field.codes)))
             for name, field in FIELDS.items()]
    rules += [any_rule() for _ in range(count - len(rules))]
    random.shuffle(rules)
    return list(zip(sorted(random.sample(range(9, 1000), count)), rules))


def any_like(rule):
    if rule.kind == "range":
        return range_rule(*rule.fields, *any_ends(*rule.fields))
    if rule.kind == "interlock":
        return any_interlock(*rule.fields)
    while True:
        low, high = any_ends("soak temperature")
        if low.value < high.value:
            return band_rule(rule.kind, low, high, any_limit("ramp rate"))


def any_amendment(earlier, count):
    """Returns up to that many rules. Many take an earlier rule's number, mostly with a like rule,
    and some have zeros."""
    used = dict(earlier)
    numbers = {random.choice([random.choice(list(used)), random.randrange(9, 1000)])
               for _ in range(count)}
    return [("0" * random.randrange(3) + str(number),
             any_like(used[number]) if number in used and random.random() < 0.8 else any_rule())
            for number in sorted(numbers)]
