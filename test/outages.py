#!/usr/bin/env python3
"""Checks that outages with random names in their errors are reported in a few seconds."""
import itertools, os, random
from timing import timed_output

JOBS, BAD_NIGHTS = 5000, 8
LETTERS = "ghjklmnpqrstvwxz"
rng = random.Random(1)


def random_name():
    return "".join(rng.choices(LETTERS, k=5))


def report(errors, *options):
    """Returns the output and the time taken, if the jobs all pass, then give these errors night by
    night, and then all pass again."""
    outcomes = ["passed,,"] * JOBS + [f"failed,boot,{error}" for error in errors] + ["passed,,"] * JOBS
    results = "night,job,status,stage,message\n" + "".join(
        f"2027-03-{at // JOBS + 1:02},job-{at % JOBS:04},{outcome}\n"
        for at, outcome in enumerate(outcomes)
    )

    command = [os.environ["PROGRAM"], "--stages", "boot,test", *options]
    return timed_output(command, input=results, timeout=20)


evictions = [f"pod runner-{random_name()} was evicted from node" for _ in range(JOBS * BAD_NIGHTS)]
text, _ = report(evictions)
assert text.startswith("39,275 faults in 50,000 runs of 5,000 jobs: 39,275 fixed.\n"), text[:100]
text, _ = report(evictions, "--ignore", "runner-*")
assert text.startswith("1 fault in 50,000 runs of 5,000 jobs: 1 fixed.\n"), text[:100]
assert "also worded" not in text, text


def seconds_to_report(errors, similarity):
    _, seconds = report([" ".join(words) for words in errors], "--similarity", str(similarity))
    return seconds


def check_outage(forms, similarity, is_mixed):
    """Each form is the words that its errors share, and how many random names follow them."""
    errors = [
        words + [random_name() for _ in range(names)]
        for words, names in forms
        for _ in range(JOBS * 4 // len(forms))
    ]
    if is_mixed:
        rng.shuffle(errors)

    # Errors that share words should take about as long as ones that share none.
    unused = map("".join, itertools.product(LETTERS, repeat=5))
    unrelated = [[next(unused) for _ in words] for words in errors]
    taken, fair = seconds_to_report(errors, similarity), seconds_to_report(unrelated, similarity)
    assert taken <= 4 * fair, (taken, fair, forms, similarity, is_mixed)


def draw_forms():
    """Draws up to four forms of one error, each of which leaves out some of its words."""
    words = [random_name() for _ in range(rng.randint(3, 16))]
    return [
        (rng.sample(words, len(words) - rng.randint(0, 2)), rng.randint(1, 3))
        for _ in range(rng.randint(1, 4))
    ]


similarities = [60, 75, 80, 80, 90, 100]
drawn = [(draw_forms(), rng.choice(similarities), rng.random() < 0.5) for _ in range(20)]
for outage in drawn:
    check_outage(*outage)

# In the first, each shared word is in many shorter errors. In the second, the later errors are all
# one fault, which comes after many longer ones.
words = [random_name() for _ in range(12)]
check_outage([(words[:6], 1), (words[1:7], 1), (words[:7], 1)], 80, False)
check_outage([(words, 3), (words, 1)], 80, False)
