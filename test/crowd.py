#!/usr/bin/env python3
"""32 producers each insert ten stories at once, in separate places, and none may be lost."""
import os
import subprocess
from concurrent.futures import ThreadPoolExecutor

PRODUCERS = range(32)
STORIES = range(10)


def run(*arguments):
    command = [os.environ["PROGRAM"], "six", *arguments]
    return subprocess.run(command, stdout=subprocess.PIPE, text=True, check=True).stdout


def produce(producer):
    for story in STORIES:
        run("insert", f"p{producer}-{story}", "0:10", "--before", f"tail{producer}")


with open("plan", "w") as plan:
    plan.writelines(f"story head{each} 0:10\nstory tail{each} 0:10\n" for each in PRODUCERS)
    plan.write("end at 2:00:00\n")
run("new", "plan")

with ThreadPoolExecutor(len(PRODUCERS)) as pool:
    list(pool.map(produce, PRODUCERS))

expected = []
for producer in PRODUCERS:
    inserted = [f"p{producer}-{story}" for story in STORIES]
    expected += [f"head{producer}", *inserted, f"tail{producer}"]
order = [row.split()[1] for row in run("show").split("\n\n")[0].splitlines()[1:]]
assert order == expected + ["end"], f"{len(expected) + 1 - len(order)} stories vanished"
