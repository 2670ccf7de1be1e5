#!/usr/bin/env python3
# Runs the built program, $PROGRAM, on records far larger than any kitchen's.
import datetime
import os
import random
import subprocess
import time


def check(name, lines, summary):
    with open(name, "w") as file:
        file.write("\n".join(lines))
    started = time.monotonic()
    run = subprocess.run([os.environ["PROGRAM"], name], capture_output=True, text=True, timeout=120)
    print(f"{name}: {len(lines)} lines in {time.monotonic() - started:.1f} s")
    assert run.returncode == 1 and run.stderr == "", (run.returncode, run.stderr[:500])
    assert run.stdout.endswith(summary + "\n"), run.stdout[-500:]
    return run.stdout


def at(minute):
    return f"{datetime.datetime(2027, 1, 1) + datetime.timedelta(minutes=minute):%Y-%m-%d %H:%M}"


base = ["allergens: milk, egg", "product butter: contains milk"]

# No depth of nesting dilutes an allergen.
depth = 100_000
recipes = ["recipe r0: butter"] + [f"recipe r{n}: r{n - 1}" for n in range(1, depth)]
menu = [f"menu r{depth - 1}: free of milk, free of egg", "no equipment used"]
report = check("deep", base + recipes + menu, "2 claims: 1 supported, 1 unsupported")
assert report.count("-> goes into") == depth

# There are 2^999 paths here, and one is reported.
lines = base + ["recipe a0: butter", "recipe b0: butter", "menu a999: free of milk", "no equipment used"]
lines += [f"recipe {side}{n}: a{n - 1}, b{n - 1}" for n in range(1, 1000) for side in "ab"]
report = check("diamonds", lines, "1 claim: 0 supported, 1 unsupported")
assert report.count("-> goes into") == 1000

# Nothing is cleaned after the start, so everything touches everything.
rng = random.Random(1)
lines = base + [f"product p{n}: contains nothing" for n in range(5000)]
for n in range(2000):
    lines.append(f"recipe r{n}: " + ", ".join(f"p{p}" for p in rng.sample(range(5000), 8)))
for n in range(20):
    lines += [f"equipment: e{n}", f"{at(0)} clean e{n}", f"{at(1)} use e{n}: butter"]
lines += [f"{at(n + 2)} use e{rng.randrange(20)}: r{n % 2000}" for n in range(50_000)]
lines += [f"menu r{n}: free of milk, free of egg" for n in range(100)]
busy = lines
report = check("busy", busy, "200 claims: 100 supported, 100 unsupported")
assert report.count("may contain milk by contact") == 100


# For a month, 350 foods are made, used and discarded daily. Only the first day's f0 has butter, and
# every food is made from f0 in the end. The last day's batches are left for the menu.
def month(is_cleaned_daily):
    rng = random.Random(2)
    lines = base + [f"product p{n}: contains nothing" for n in range(200)]
    lines += [f"equipment: e{n}" for n in range(20)] + ["recipe f0: p0"]
    for n in range(1, 350):
        names = [f"p{p}" for p in rng.sample(range(200), 4)] + [f"f{rng.randrange(n)}" for _ in range(2)]
        lines.append(f"recipe f{n}: " + ", ".join(names))
    for day in range(31):
        start = day * 24 * 60
        if is_cleaned_daily or day == 0:
            lines += [f"{at(start)} clean e{n}" for n in range(20)]
        for n in range(350):
            lines.append(f"{at(start + 300 + 2 * n)} make f{n}" + (": butter" if day == n == 0 else ""))
            lines.append(f"{at(start + 301 + 2 * n)} use e{rng.randrange(20)}: f{n}")
            if day < 30:
                lines.append(f"{at(start + 1400)} discard f{n}")
    return lines + [f"menu f{n}: free of milk, free of egg" for n in range(50, 350)]


check("month", month(True) + ["menu butter: free of milk"], "601 claims: 600 supported, 1 unsupported")
report = check("month uncleaned", month(False), "600 claims: 300 supported, 300 unsupported")
assert report.count("may contain milk by contact") == 300

# As a kitchen-wide substitute, a food means all of the month's batches.
lines = month(True) + [f"substitute for f{n}: f{(n + 1) % 350}" for n in range(350)]
report = check("month with substitutes", lines, "600 claims: 300 supported, 300 unsupported")
assert report.count("contains milk if a substitute is used") == 300


# Rewrites each use of a recipe as one that lasts for so many minutes.
def lengthened(lines, minutes):
    def lengthen(line):
        if " use " not in line or line.endswith("butter"):
            return line
        end = datetime.datetime.fromisoformat(line[:16]) + datetime.timedelta(minutes=minutes)
        return f"{line[:16]} to {end:%Y-%m-%d %H:%M}{line[16:]}"

    return [lengthen(line) for line in lines]


# A use costs no more for the minutes that it lasts, even if it overlaps every other one.
report = check("busy for years", lengthened(busy, 5_000_000), "200 claims: 100 supported, 100 unsupported")
assert report.count("may contain milk by contact") == 100

lines = lengthened(month(True), 6 * 60) + ["menu butter: free of milk"]
check("month of long uses", lines, "601 claims: 600 supported, 1 unsupported")

# One use runs through all of the month's discards and cleanings, and carries the butter past them.
lines = month(True) + [f"{at(301)} to {at(30 * 24 * 60 + 301)} use e0: f0"]
report = check("month in one use", lines, "600 claims: 300 supported, 300 unsupported")
assert report.count("note: a cleaning of e0 doesn't count") == 30

# Every batch gets an addition, and only the last day's f0 gets butter that way.
lines = month(True)
lines += [f"{line[:16]} add to {line.split(': ')[1]}: p1 or p2" for line in lines if " use " in line]
lines.append(f"{at(30 * 24 * 60 + 301)} add to f0: butter")
report = check("month of additions", lines, "600 claims: 300 supported, 300 unsupported")
assert report.count("-> goes into f0 at 2027-01-31 05:01") == 300

# There are 50,000 long uses of one ingredient, with a batch during each and another after it.
lines = base + ["recipe roux: butter", "equipment: pan", f"{at(0)} clean pan"]
lines.append("menu roux: free of milk, free of egg")
for start in range(1, 150_000, 3):
    lines.append(f"{at(start)} to {at(start + 1)} use pan: butter")
    lines += [f"{at(start)} make roux", f"{at(start + 2)} make roux"]
report = check("batches during long uses", lines, "2 claims: 1 supported, 1 unsupported")
assert report.count("note: roux is made during a long use of butter") == 50_000
assert report.count("note: no use of equipment names roux") == 1
