#!/usr/bin/env python3
"""Checks that a briefing takes about twice as long as the report at most, with very many faults."""
import datetime, os, random
from timing import timed_output

# The processor's time varies a little from run to run, and the worst of these farms takes 2.
MAX_RATIO = 3
rng = random.Random(1)


def date(night):
    return str(datetime.date(2000, 1, 1) + datetime.timedelta(night))


def new_error():
    return "failed,test,pod " + "".join(rng.choices("ghjklmnpqrstvwxz", k=10))


def run(*options):
    """Returns the output and the time taken."""
    command = [os.environ["PROGRAM"], "--stages", "boot,test", "farm.csv", *options]
    return timed_output(command, timeout=45)


def check(jobs, nights, outcome, counts):
    """Briefs on the last night, so that nearly all the results are gone through twice."""
    with open("farm.csv", "w") as file:
        file.write("night,job,status,stage,message\n")
        for night in range(nights):
            day = date(night)
            file.writelines(f"{day},job-{job},{outcome(night)}\n" for job in range(jobs))

    since = date(nights - 2)
    pairs = [(run(), run("--since", since)) for _ in range(3)]
    text = pairs[0][1][0]
    assert text.startswith(f"Since {since}: {counts}.\n"), text[:100]
    ratio = min(briefing[1] / report[1] for report, briefing in pairs)
    assert ratio <= MAX_RATIO, (ratio, counts)


# One outage holds up a fault in every job.
check(40_000, 2, lambda night: "failed,boot,panic" if night else new_error(),
      "40,001 to mend, 0 flaky, 0 cured, 0 left out")

# Every job has a new fault each night, which is uncovered from its last.
check(5000, 10, lambda _: new_error(), "50,000 to mend, 0 flaky, 0 cured, 0 left out")

# One error comes back every other night.
check(2, 100_000, lambda night: "passed,," if night % 2 else "failed,test,race lost",
      "0 to mend, 50,000 flaky, 0 cured, 0 left out")
