#!/usr/bin/env python3
"""Checks that an outage with a random name in each error is reported in a few seconds."""
import os, random, subprocess

JOBS, BAD_NIGHTS = 5000, 8
rng = random.Random(1)


def random_name():
    return "".join(rng.choices("ghjklmnpqrstvwxz", k=5))


def report(errors, *options):
    """The jobs all pass, then give these errors night by night, and then all pass again."""
    outcomes = ["passed,,"] * JOBS + [f"failed,boot,{error}" for error in errors] + ["passed,,"] * JOBS
    results = "night,job,status,stage,message\n" + "".join(
        f"2027-03-{at // JOBS + 1:02},job-{at % JOBS:04},{outcome}\n"
        for at, outcome in enumerate(outcomes)
    )

    command = [os.environ["PROGRAM"], "--stages", "boot,test", *options]
    return subprocess.check_output(command, input=results, text=True, timeout=20)


evictions = [f"pod runner-{random_name()} was evicted from node" for _ in range(JOBS * BAD_NIGHTS)]
text = report(evictions)
assert text.startswith("39,275 faults in 50,000 runs of 5,000 jobs: 39,275 fixed.\n"), text[:100]
