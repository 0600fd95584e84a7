#!/usr/bin/env python3
"""Times builds of poolscreen on a laboratory's season, and checks that they print the same.

    bench/season.py FOLDER PROGRAM...

If FOLDER is new, the first program writes the season's files there, with its answers.
"""
import collections
import hashlib
import json
import os
import random
import subprocess
import sys
import time


def run(program, args):
    """Returns the exit code and the seconds taken. What was printed is in the file `printed`."""
    with open("printed", "wb") as printed:
        start = time.perf_counter()
        code = subprocess.call([program, *args.split()], stdout=printed, stderr=printed)
        return code, time.perf_counter() - start


def answer(code):
    with open("printed", "rb") as printed:
        return f"{code} {hashlib.sha1(printed.read()).hexdigest()}"


def write_season(program):
    rng, commands = random.Random(1), []

    def record(part, args):
        code, _ = run(program, args)
        commands.append((part, args, answer(code)))
        return code

    def screen(part, batches, tests, dilution, positives):
        options = f"--batches {batches} --tests {tests} --dilution {dilution}"
        if record(f"{part} plan", f"plan {options} --positives {positives}") != 0:
            return

        plan, results = f"{len(commands)}.plan", f"{len(commands)}.results"
        os.rename("printed", plan)
        pools = [line.split()[2:] for line in open(plan) if line.startswith("pool ")]
        contaminated = {str(rng.randint(1, batches)) for _ in range(rng.randint(1, 4))}
        readings = ["positive" if contaminated & set(pool) else "negative" for pool in pools]
        for _ in range(rng.randint(1, 2)):
            readings[rng.randrange(len(pools))] = "invalid"
        with open(results, "w") as file:
            file.writelines(f"{reading} {pool + 1}\n" for pool, reading in enumerate(readings))

        record(f"{part} check", f"check {plan}")
        record(f"{part} decode", f"decode {plan} {results}")

    for _ in range(300):
        tests = rng.choice([48, 96, 192, 384, rng.randint(48, 384)])
        screen("day's", rng.randint(200, 999), tests, rng.randint(8, 64), rng.randint(1, 8))

    for weight in [12, 20, 28, 36, 44]:
        for positives in range(3, 9):
            pools, plan = rng.randint(200, 900), f"{len(commands)}.plan"
            with open(plan, "w") as file:
                file.write(f"batches 500\npools {pools}\ndilution 500\npositives {positives}\n")
                for batch in range(500):
                    word = sum(1 << pool for pool in rng.sample(range(pools), weight))
                    file.write(f"batch {batch + 1}: {word:0{(pools + 3) // 4}x}\n")
            record("hand-written check", f"check {plan}")

    for batches, dilution, positives in [
        (10_000, 10, 3), (30_000, 10, 2), (15_000, 30, 2), (20_000, 100, 3),
        (25_000, 300, 2), (20_000, 2000, 3), (10_000, 10_000, 2), (30_000, 30_000, 3),
    ]:
        screen("year's", batches, batches, dilution, positives)

    with open("commands.json", "w") as file:
        json.dump(commands, file)


def time_season(program):
    seconds = collections.defaultdict(list)
    for part, args, expected in json.load(open("commands.json")):
        code, taken = run(program, args)
        if answer(code) != expected:
            sys.exit(f"{program} {args}: the answer has changed")
        seconds[part].append((taken, args))

    print(f"{program}: {sum(taken for runs in seconds.values() for taken, _ in runs):.3f} s")
    for part, runs in seconds.items():
        total, (slowest, args) = sum(taken for taken, _ in runs), max(runs)
        print(f"  {len(runs):3} x {part:18} {total:8.3f} s, at most {slowest:.4f} s: {args}")


folder, programs = sys.argv[1], [os.path.abspath(program) for program in sys.argv[2:]]
os.makedirs(folder, exist_ok=True)
os.chdir(folder)
if not os.path.exists("commands.json"):
    write_season(programs[0])
for program in programs:
    time_season(program)
