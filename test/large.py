#!/usr/bin/env python3
"""Plants faults in a year of a simulated farm, and checks that the built program finds them."""
import csv, datetime, json, os, random, string, subprocess

JOBS, NIGHTS, FAULTS = 5000, 365, 1500
STAGES = ["fetch", "configure", "build", "boot", "test", "upload"]
DATES = [str(datetime.date(2026, 1, 1) + datetime.timedelta(night)) for night in range(NIGHTS)]
rng = random.Random(1)


def plant_faults():
    """Returns the faults in the order that a run would meet them."""
    planted = []
    for _ in range(FAULTS):
        first = rng.randrange(NIGHTS)
        planted.append({
            "name": "x" + "".join(rng.choices(string.ascii_lowercase, k=10)),
            "stage": rng.choice(STAGES),
            "nights": range(first, min(first + rng.choice([1, 2, 5, 20, 90]), NIGHTS)),
            "jobs": rng.sample(range(JOBS), rng.choices([1, 10, 200, JOBS], [600, 300, 50, 1])[0]),
            "runs": [],
        })
    return sorted(planted, key=lambda fault: STAGES.index(fault["stage"]))


def run_farm(planted, out):
    out.writerow(["night", "job", "status", "stage", "message"])
    for night, date in enumerate(DATES):
        first_error = {}
        for fault in planted:
            if night in fault["nights"]:
                for job in fault["jobs"]:
                    first_error.setdefault(job, fault)

        for job in range(JOBS):
            name, fault = f"job-{job:04}", first_error.get(job)
            if rng.random() < 0.05:
                out.writerow([date, name, rng.choice(["skipped", "blocked"]), "", ""])
            elif fault:
                message = f"/work/{name}: {fault['name']} crashed at {rng.getrandbits(48):#x}"
                out.writerow([date, name, "failed", fault["stage"], message])
                fault["runs"].append((date, name))
            else:
                out.writerow([date, name, "passed", "", ""])


def allows(window, night):
    return (window["earliest"] or "0") <= DATES[night] <= (window["latest"] or "9")


planted = plant_faults()
with open("farm.csv", "w", newline="") as file:
    run_farm(planted, csv.writer(file))

command = [os.environ["PROGRAM"], "--stages", ",".join(STAGES), "farm.csv"]
found = json.loads(subprocess.check_output(command + ["--json"]))["faults"]
visible = {fault["runs"][0]: fault for fault in planted if fault["runs"]}
assert len(found) == len(visible), (len(found), len(visible))

for entry in found:
    runs = [(run["night"], run["job"]) for run in entry["history"]]
    truth = visible[runs[0]]
    assert runs == truth["runs"] and entry["stage"] == truth["stage"], entry["id"]
    for lifetime in entry["possible"], entry["likely"]:
        assert allows(lifetime["first_night"], truth["nights"][0]), entry["id"]
        assert allows(lifetime["last_night"], truth["nights"][-1]), entry["id"]
    if NIGHTS - 1 in truth["nights"]:
        assert entry["status"] in ("open", "hidden"), entry["id"]

text = subprocess.check_output(command, text=True)
assert text.startswith(f"{len(visible):,} faults in {JOBS * NIGHTS:,} runs"), text[:100]

# The last morning's briefing has each fault once, and says what stopped each job last night.
briefed = json.loads(subprocess.check_output(command + ["--json", "--since", DATES[-2]]))
briefing = briefed["briefing"]
assert briefed["faults"] == found

entries = briefing["to_mend"] + briefing["cured"]
ids = [news["fault"] for news in entries] + briefing["left_out"]
ids += [fault for error in briefing["flaky"] for fault in error["faults"]]
assert sorted(ids) == sorted(entry["id"] for entry in found)

stops = {news["fault"]: set(news["stops"]) for news in briefing["to_mend"]}
assert set(stops) == {entry["id"] for entry in found if entry["status"] in ("open", "hidden")}
for entry in found:
    for run in entry["history"]:
        assert run["night"] != DATES[-1] or run["job"] in stops[entry["id"]], entry["id"]

# Retiring half of the jobs closes the faults that await only those, and changes nothing else.
retired = {f"job-{job:04}" for job in range(0, JOBS, 2)}
options = ["--json", "--since", DATES[-2], "--retired", ",".join(sorted(retired))]
after = json.loads(subprocess.check_output(command + options))
assert len(after["faults"]) == len(found)
assert any(entry["status"] == "closed" for entry in after["faults"])
for entry, changed in zip(found, after["faults"]):
    awaiting = [job for job in entry["awaiting"] if job not in retired]
    status = "closed" if entry["awaiting"] and not awaiting else entry["status"]
    assert changed == {**entry, "awaiting": awaiting, "status": status}, entry["id"]

for news in after["briefing"]["to_mend"]:
    assert set(news["stops"]) == stops[news["fault"]] - retired, news["fault"]
