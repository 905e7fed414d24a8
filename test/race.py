#!/usr/bin/env python3
"""Producers move, float and retime stories just ahead of air, while playout advances and is killed at random."""
import os
import random
import subprocess
import time
from concurrent.futures import ThreadPoolExecutor

RUNDOWN = [os.environ["PROGRAM"], "six"]
STORIES = [f"s{number}" for number in range(60)]
SPARES = [f"f{number}" for number in range(5)]
DEADLINE = time.monotonic() + 120


def run(*arguments):
    result = subprocess.run(RUNDOWN + list(arguments), capture_output=True, text=True)
    assert result.returncode == 0 or "rundown: refused" in result.stderr, result
    return result


def slugs(*states):
    """Returns the items that are in these states, and checks that none is ever missing or doubled."""
    assert time.monotonic() < DEADLINE, "the show never ended"
    table = run("show").stdout.split("\n\n")[0].replace("ON AIR", "ON-AIR")
    rows = [line.split() for line in table.splitlines()[1:]]
    assert sorted(row[1] for row in rows) == sorted(STORIES + SPARES + ["end"])
    return [row[1] for row in rows if row[0] in states]


def produce():
    exit_codes = []
    while len(near_air := slugs("open")[:-1][:6]) >= 2:
        story, neighbor = random.sample(near_air, 2)
        side = random.choice(["--before", "--after"])
        exit_codes.append(run("move", story, side, neighbor).returncode)
    return exit_codes


def float_and_unfloat():
    exit_codes = []
    while near_air := slugs("open")[:-1][:6]:
        story, floated = random.choice(near_air), slugs("floated")
        if len(floated) < len(SPARES):
            change = ["float", story]
        else:
            change = ["unfloat", random.choice(floated), random.choice(["--after", "--for"]), story]
        exit_codes.append(run(*change).returncode)
    return exit_codes


def retime(stories, planned):
    """Retimes only these stories, and records the lengths that each was last given."""
    exit_codes = []
    while near_air := slugs("open")[:-1][:6]:
        own = [slug for slug in near_air + slugs("floated") if slug in stories]
        story = random.choice(own or stories)
        report, intro = (f"0:{random.randint(1, 59):02}" for _ in range(2))
        exit_codes.append(run("retime", story, report, "--intro", intro).returncode)
        if exit_codes[-1] == 0:
            planned.update({story: report, f"{story}/intro": intro})
    return exit_codes


def play_until_killed():
    pipes = {"stdin": subprocess.PIPE, "stdout": subprocess.PIPE, "bufsize": 0}
    with subprocess.Popen(RUNDOWN + ["play", "--manual"], **pipes) as playout:
        try:
            for _ in range(20):
                playout.stdin.write(b"\n")
                time.sleep(random.uniform(0, 0.04))
        except BrokenPipeError:
            assert playout.wait() == 0
        playout.kill()
        lines = playout.stdout.read().decode().splitlines()
    cues = [line.split()[2] for line in lines if " TAKE " in line]
    if cues and "standing by" in lines[0]:
        assert lines[0].split()[3] == cues[0]
    return cues


with open("plan", "w") as plan:
    plan.writelines(f"story {slug} 0:20 intro 0:05\n" for slug in STORIES)
    plan.writelines(f"story {slug} 0:20 intro 0:05 floated\n" for slug in SPARES)
    plan.write("end at 25:00\n")
run("new", "plan")

planned = {"end": "0:00"}
for slug in STORIES + SPARES:
    planned.update({slug: "0:20", f"{slug}/intro": "0:05"})

taken = []
with ThreadPoolExecutor(10) as pool:
    producers = [pool.submit(produce) for _ in range(6)]
    producers += [pool.submit(float_and_unfloat) for _ in range(2)]
    producers += [pool.submit(retime, (STORIES + SPARES)[half::2], planned) for half in range(2)]
    while "end" not in slugs("aired"):
        taken += play_until_killed()
    exit_codes = [code for producer in producers for code in producer.result()]

table, _, never_aired = run("log").stdout.partition("never aired:")
assert never_aired.split() == slugs("floated")
logged = [line.split()[2] for line in table.splitlines()[1:]]
assert logged == [cue for slug in slugs("aired")[:-1] for cue in (f"{slug}/intro", slug)] + ["end"]
assert [line.split()[3] for line in table.splitlines()[1:]] == [planned[cue] for cue in logged]
# A kill can come between saving a cue and printing it, but no cue is printed twice or out of order.
assert taken == [cue for cue in logged if cue in taken]

changes = sum('"changed"' in open(entry).read() for entry in os.scandir("six/journal"))
assert changes == exit_codes.count(0) > 0
print(f"{changes} changes were made and {exit_codes.count(1)} refused")
