# A model of the checker, in Python's own 16-bit floats and exact fractions. It restates the built-in
# rules and the report's words on purpose, and takes nothing from the program.
#
# A recipe maps each field's name to its slots, one for each step, and a slot is (unit code, bits).
# A list of rules holds (number, rule) pairs.
import collections
import decimal
import functools
import math
import struct
from fractions import Fraction

# `size` is one of it in the working unit, and `zero` is its reading at that unit's zero.
Unit = collections.namedtuple("Unit", "symbol size zero")

# Each unit, by its code in an export.
UNITS = {
    1: Unit("°C", 1, 0),
    2: Unit("°F", Fraction(5, 9), 32),
    3: Unit("min", 1, 0),
    4: Unit("s", Fraction(1, 60), 0),
    5: Unit("°C/min", 1, 0),
    6: Unit("°F/min", Fraction(5, 9), 0),
    7: Unit("°C/s", 60, 0),
    8: Unit("°F/s", Fraction(300, 9), 0),
    9: Unit("rpm", 1, 0),
    10: Unit("%", 1, 0),
}

# `codes` are a field's units, and `working_code` is its working unit. `low` and `high` are its
# built-in range, and `thresholds` are the built-in interlocks' limits inside that.
Field = collections.namedtuple("Field", "part codes working_code low high thresholds")

FIELDS = {
    "ramp rate": Field("segment", [5, 6, 7, 8], 5, 0.25, 15, [2.5, 5]),
    "soak temperature": Field("segment", [1, 2], 1, 20, 1300, [1100, 1250]),
    "hold time": Field("segment", [3, 4], 3, 0, 720, []),
    "mixer speed": Field("stage", [9], 9, 10, 1500, [600, 900]),
    "deflocculant": Field("batch", [10], 10, 0, 1, []),
    "binder": Field("batch", [10], 10, 0, 5, []),
    "fiber": Field("batch", [10], 10, 0, 3, []),
    "pore former": Field("batch", [10], 10, 0, 20, []),
}
INTERLOCKS = [
    ("soak temperature", 1100, "ramp rate", 5), ("soak temperature", 1250, "ramp rate", 2.5),
    ("mixer speed", 600, "fiber", 0), ("mixer speed", 900, "pore former", 0),
]
SIX_DIGITS = decimal.Context(prec=6, rounding=decimal.ROUND_HALF_UP)


def stored(bits):
    return struct.unpack("<e", struct.pack("<H", bits))[0]


def converted(number, code):
    return (Fraction(number) - UNITS[code].zero) * UNITS[code].size


@functools.cache
def working(code, bits):
    if code == 0 or not math.isfinite(stored(bits)):
        return None
    return converted(stored(bits), code)


@functools.cache
def amount(number, code):
    digits = SIX_DIGITS.create_decimal(float(number) or 0).normalize()  # -0 is shown as 0.
    return f"{digits:f} {UNITS[code].symbol}"


def shown(field, code, bits):
    if code == 0:
        return "missing"
    if working(code, bits) is None:
        return "not a number" if math.isnan(stored(bits)) else "infinite"
    working_code = FIELDS[field].working_code
    if code == working_code:
        return amount(stored(bits), code)
    return f"{amount(stored(bits), code)} ({amount(working(code, bits), working_code)})"


# `kind` is "required", "range", "interlock", "heating" or "cooling". `fields` are the ones that the
# rule reads, and `test` is given one step's slots for them.
Rule = collections.namedtuple("Rule", "kind fields words test")
Limit = collections.namedtuple("Limit", "words value")
START = "start temperature"


def written(digits, code):
    return Limit(f"{digits} {UNITS[code].symbol}", converted(digits, code))


def built_in(field, number):
    return written(str(number), FIELDS[field].working_code)


def on_numbers(test):
    def test_slots(*slots):
        values = [working(*slot) for slot in slots]
        return all(value is not None for value in values) and test(*values)

    return test_slots


def required_rule(field):
    return Rule("required", [field], f"{field} must be set", lambda slot: slot[0] != 0)


def range_rule(field, low, high):
    words = f"{field} must be from {low.words} to {high.words}"
    return Rule("range", [field], words, on_numbers(lambda value: low.value <= value <= high.value))


def interlock_rule(trigger, above, limited, at_most):
    """With no `at_most`, the limited field is forbidden."""
    effect = f"limits {limited} to {at_most.words}" if at_most else f"forbids {limited}"
    most = at_most.value if at_most else 0
    test = on_numbers(lambda a, b: a <= above.value or b <= most)
    return Rule("interlock", [trigger, limited], f"{trigger} above {above.words} {effect}", test)


def band_rule(direction, low, high, at_most):
    def test(start, soak, ramp):
        overlap = min(max(start, soak), high.value) - max(min(start, soak), low.value)
        is_this_way = soak > start if direction == "heating" else soak < start
        return not (is_this_way and overlap > 0 and ramp > at_most.value)

    words = f"{direction} between {low.words} and {high.words} limits ramp rate to {at_most.words}"
    return Rule(direction, [START, "soak temperature", "ramp rate"], words, on_numbers(test))


REQUIRED = list(enumerate(map(required_rule, FIELDS), 1))
RULES = REQUIRED + list(enumerate([
    *(range_rule(name, built_in(name, field.low), built_in(name, field.high))
      for name, field in FIELDS.items()),
    *(interlock_rule(a, built_in(a, above), b, built_in(b, most) if most else None)
      for a, above, b, most in INTERLOCKS),
], 9))


def source(field):
    return "soak temperature" if field == START else field


def slot_at(recipe, field, step):
    if field == START:
        return recipe["soak temperature"][step - 1] if step else (1, 0x4D00)  # 20 °C
    return recipe[field][0 if FIELDS[field].part == "batch" else step]


def violations(recipe, rules):
    """Returns the lines that a full pass should print, without the file's name."""
    lines = []
    for number, rule in rules:
        stepped = [source(field) for field in rule.fields if FIELDS[source(field)].part != "batch"]
        for step in range(len(recipe[stepped[0]]) if stepped else 1):
            slots = [slot_at(recipe, field, step) for field in rule.fields]
            if not rule.test(*slots):
                place = f", {FIELDS[stepped[0]].part} {step + 1}" if stepped else ""
                *earlier, last = [f"{field} is {shown(source(field), *slot)}"
                                  for field, slot in zip(rule.fields, slots)]
                values = f"{', '.join(earlier)} and {last}" if earlier else last
                lines.append(f"rule {number}{place}: {values}, but {rule.words}")
    return lines


def are_alike(a, b):
    return a.kind == b.kind and a.fields == b.fields


def amended(earlier, amendment):
    by_value = {int(number): (number, rule) for number, rule in earlier + amendment}
    return [by_value[value] for value in sorted(by_value)]


def fault(earlier, amendment):
    """Returns why the amendment should be refused, if it should."""
    if not amendment:
        return "it's empty, with neither a rule nor a comment"
    for line, (number, rule) in enumerate(amendment, 1):
        lost = dict(earlier).get(int(number))
        if lost and not are_alike(lost, rule):
            return (f"line {line}: this isn't like the rule that it would replace, "
                    f"rule {int(number)}: {lost.words}")


def listing(rules):
    return [f"rule {number}: {rule.words}" for number, rule in rules]
