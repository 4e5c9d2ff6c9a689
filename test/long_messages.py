#!/usr/bin/env python3
"""Checks that whole logs as messages don't take much longer to group than to read."""
import os, random, string, subprocess

NIGHTS, WORDS = 10, 100_000
rng = random.Random(1)
vocabulary = ["x" + "".join(rng.choices(string.ascii_lowercase, k=8)) for _ in range(WORDS)]

# Any two have about 74% of their words in common, so each is a fault of its own.
results = "night,job,status,stage,message\n" + "".join(
    f"2027-03-{night + 1:02},api,failed,test,{' '.join(rng.sample(vocabulary, WORDS * 85 // 100))}\n"
    for night in range(NIGHTS)
)

command = [os.environ["PROGRAM"], "--stages", "test"]
text = subprocess.check_output(command, input=results, text=True, timeout=45)
assert text.startswith(f"{NIGHTS} faults "), text[:100]

# A log with no spaces is cut into words, names and codes in one pass, however many it has.
for piece in "a1あ", "/tmp/1あ", "\x1b]x", "\x1b]x\x07", "apiы":
    results = f"night,job,status,stage,message\n2027-03-01,api,failed,test,{piece * 300_000}\n"
    text = subprocess.check_output(command + ["--ignore", "a*x"], input=results.encode(), timeout=45)
    assert text.startswith(b"1 fault "), text[:100]
