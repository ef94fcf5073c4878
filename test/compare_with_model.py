#!/usr/bin/env python3
# Runs the built program, $PROGRAM, on a nightly archive and on the largest files, under the built-in
# rules and under made-up plants' and amendments. It compares every line of the report with model.py's.
import os
import random
import re
import struct
import subprocess
import zlib

from made_up import any_amendment, any_like, any_plant, any_recipe
from model import REQUIRED, RULES, amended, fault, listing, violations

MAX_FILE_SIZE = 1_000_000


def save_recipe(path, recipe):
    """Returns (path, recipe), as `compare` takes them."""
    ramps, soaks, holds, *others = recipe.values()
    slots = [slot for group in [*zip(ramps, soaks, holds), *others] for slot in group]
    data = b"PMRX" + struct.pack("<HHH", 1, len(ramps), len(recipe["mixer speed"]))
    data += b"".join(struct.pack("<BH", *slot) for slot in slots)
    with open(path, "wb") as file:
        file.write(data + struct.pack("<I", zlib.crc32(data)))
    return path, recipe


def save_lines(path, lines):
    with open(path, "wb") as file:
        file.write("".join(f"{line}\n" for line in lines).encode())


def save_padded(path, rules, size):
    """Saves the rules below a comment that brings the file to that many bytes."""
    room = size - sum(len(line.encode()) + 1 for line in listing(rules))
    save_lines(path, ["#" * (room - 1), *listing(rules)])
    assert os.path.getsize(path) == size


def save_archive():
    """Returns 20,000 (path, recipe) pairs, which are in folders of 1,000."""
    archive = []
    for number in range(20_000):
        path = f"archive/{number // 1000:02}/{number:05}.rcp"
        os.makedirs(os.path.dirname(path), exist_ok=True)
        archive.append(save_recipe(path, any_recipe(random.randint(1, 4), random.randint(1, 3))))
    return archive


def expect(arguments, exit_code, wanted):
    run = subprocess.run([os.environ["PROGRAM"], *arguments], capture_output=True)
    assert (run.returncode, run.stderr) == (exit_code, b""), (run.returncode, run.stderr)
    found = run.stdout.decode().splitlines()
    assert found == wanted, next(pair for pair in zip(found + [None], wanted + [None])
                                 if pair[0] != pair[1])


def expect_refusal(arguments, message):
    run = subprocess.run([os.environ["PROGRAM"], *arguments], capture_output=True)
    assert (run.returncode, run.stdout) == (2, b""), run
    assert run.stderr.decode() == f"recipe-check: {message}\n", run


def compare(arguments, recipes, rules):
    """Returns the kinds of result that were seen: "ok", or the rule that's broken first."""
    expected = [(path, violations(recipe, rules)) for path, recipe in recipes]
    for options, count in [([], 1), (["--all"], None)]:
        wanted = [f"{path}: {line}" for path, lines in expected for line in lines[:count] or ["ok"]]
        expect([*options, *arguments], 1, wanted)
    return {re.match(r"rule \d+", lines[0])[0] if lines else "ok" for _, lines in expected}


def check_built_in_rules(archive):
    expect(["--rules"], 0, listing(RULES))

    # Some recipes pass, and each of the 20 rules is the first that another breaks.
    firsts = compare(["archive"], archive, RULES)
    assert len(firsts) == 21, firsts


def check_largest_export():
    largest = save_recipe("largest.rcp", any_recipe(0xFFFF, 0xFFFF))
    compare(["largest.rcp"], [largest], RULES)


def check_built_in_listing_given_back(archive):
    save_lines("listed.txt", listing(RULES))
    compare(["--plant", "listed.txt", "archive/00"], archive[:1000], RULES)


def check_plants(archive):
    """Tries each plant's file, and then what --rules prints for it."""
    for folder in range(20):
        own = any_plant(9 + folder)
        rules = REQUIRED + own
        save_lines("plant.txt", listing(own))
        save_lines("listed.txt", listing(rules))
        for plant in ["plant.txt", "listed.txt"]:
            expect(["--plant", plant, "--rules"], 0, listing(rules))
            recipes = archive[1000 * folder:1000 * folder + 300]
            firsts = compare(["--plant", plant, *(path for path, _ in recipes)], recipes, rules)
            assert "ok" in firsts or folder > 2, firsts


def check_largest_plant(plant, recipe):
    """A plant's file may have every number and fill the limit on its size, but not a byte more."""
    arguments = ["--plant", "plant.txt", "long.rcp"]
    save_padded("plant.txt", plant, MAX_FILE_SIZE)
    compare(arguments, [save_recipe("long.rcp", recipe)], REQUIRED + plant)

    save_padded("plant.txt", plant, MAX_FILE_SIZE + 1)
    expect_refusal(arguments, "plant.txt: it's too large")


def check_amendments(archive):
    """Amends the built-in rules and plants' in turn, and then tries what --rules prints."""
    outcomes = set()
    for turn in range(60):
        has_plant = turn % 2 == 1
        earlier = any_plant(8 + turn // 2) if has_plant else RULES[8:]
        amendment = any_amendment(earlier, turn % 7)
        save_lines("plant.txt", listing(earlier))
        save_lines("amend.txt", listing(amendment))
        options = ["--amend", "amend.txt"] + (["--plant", "plant.txt"] if has_plant else [])
        rules = REQUIRED + amended(earlier, amendment)
        recipes = archive[100 * turn:100 * turn + 100]
        paths = [path for path, _ in recipes]
        reason = fault(earlier, amendment)
        outcomes.add((has_plant, bool(amendment), bool(reason)))
        if reason:
            expect_refusal(options + paths, f"amend.txt: {reason}")
            continue

        expect([*options, "--rules"], 0, listing(rules))
        compare(options + paths, recipes, rules)
        save_lines("listed.txt", listing(rules))
        compare(["--plant", "listed.txt", *paths], recipes, rules)

    # With and without a plant's file, some were used, some were empty and some were unlike.
    assert len(outcomes) == 6, outcomes


def check_largest_amendment(plant, recipe):
    """An amendment may replace every rule and fill the limit on its size, but not a byte more."""
    amendment = [(number, any_like(rule)) for number, rule in plant]
    arguments = ["--plant", "plant.txt", "--amend", "amend.txt", "long.rcp"]
    save_padded("plant.txt", plant, MAX_FILE_SIZE)
    save_padded("amend.txt", amendment, MAX_FILE_SIZE)
    compare(arguments, [save_recipe("long.rcp", recipe)], REQUIRED + amendment)

    save_padded("amend.txt", amendment, MAX_FILE_SIZE + 1)
    expect_refusal(arguments, "amend.txt: it's too large")


def main():
    random.seed(1)
    archive = save_archive()
    check_built_in_rules(archive)
    check_largest_export()
    check_built_in_listing_given_back(archive)
    check_plants(archive)

    largest_plant, long_recipe = any_plant(991), any_recipe(100, 100)
    check_largest_plant(largest_plant, long_recipe)
    check_amendments(archive)
    check_largest_amendment(largest_plant, long_recipe)


if __name__ == "__main__":
    main()
