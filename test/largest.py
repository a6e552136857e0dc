#!/usr/bin/env python3
"""Runs the built server on its largest requests and a long history, and kills it in between."""
import os
import time

from service import PASSWORD, Server, admit, call, fix, log_in

# A knitter may have 10,000 batches. HISTORY=9998 tries that, and takes longer.
HISTORY = int(os.environ.get("HISTORY", 300))

# A knitter may have 200 batches of the largest size. REWORKED=190 tries nearly that many.
REWORKED = int(os.environ.get("REWORKED", 3))

# So does EMPTIED=190, for batches that have all but their sample taken out.
EMPTIED = int(os.environ.get("EMPTIED", 1))


def timed(what, action):
    began = time.monotonic()
    result = action()
    print(f"{what}: {time.monotonic() - began:.3f} s")
    return result


def count_batches(person, path):
    """Follows a list through all its pages, and returns how many batches they have."""
    count, cursor = 0, ""
    while cursor is not None:
        page = call(person, "GET", f"{path}?limit=200&from={cursor}")
        count, cursor = count + len(page["batches"]), page["next"]
    return count


def adopt(member, thresholds):
    proposal = call(member, "POST", "/proposals", {"thresholds": thresholds, "reason": "Ours"}, 201)
    call(member, "PUT", f"/proposals/{proposal['id']}/vote", {"in_favour": True})


with Server() as server:
    rosa = log_in("rosa")
    ana, ines, ivo = admit(rosa, "ana", False), admit(rosa, "ines", True), admit(rosa, "ivo", True)
    call(rosa, "PUT", "/techniques/lace", {"name": "Lace"})

    # Every garment of every batch is inspected.
    thresholds = call(ana, "GET", "/thresholds")["thresholds"]
    thresholds["sampling"].update(normal_sample=500, tightened_sample=500, check_one_in=1)
    adopt(ana, thresholds)

    # They all wait at once, to make the longest queue.
    for n, batch in enumerate([fix(ana, [f"{n}-{i}" for i in range(9)]) for n in range(HISTORY)]):
        faults = [{"garment": f"{n}-{i}", "severity": "minor", "note": "n" * 80} for i in range(3)]
        call(ines, "POST", f"/batches/{batch['id']}/inspection", {"faults": faults}, 201)

    tags = [f"{n:032}" for n in range(500)]
    largest = timed("fix the largest batch", lambda: fix(ana, tags))
    path = f"/batches/{largest['id']}"
    assert sorted(call(ines, "GET", path)["draw"]["sample"]) == tags

    faults = [{"garment": tag, "severity": "major", "note": "n" * 40} for tag in tags * 4]
    call(ines, "POST", path + "/inspection", {"faults": faults + faults[:1]}, 400)
    timed("record the most faults",
          lambda: call(ines, "POST", path + "/inspection", {"faults": faults}, 201))
    call(ana, "POST", path + "/appeal", {"reason": "r" * 2000}, 201)
    waiting = fix(ana, ["LAST"])

    timed("restart", server.restart)
    assert call(ana, "POST", f"/batches/{waiting['id']}/fix") == waiting
    assert call(ana, "GET", "/standings")["standings"][0]["level"] == "tightened"

    ruling = {"is_upheld": True, "reason": "r" * 2000, "dismiss": list(range(2000))}
    ruled = timed("dismiss them all", lambda: call(ivo, "POST", path + "/ruling", ruling, 201))
    assert ruled["may_label"] == tags
    report = timed("show the evidence", lambda: call(ana, "GET", "/standings/lace?limit=200"))
    assert report["standing"]["level"] == "self_labelling" and len(report["evidence"]) == 200
    timed("list the batches", lambda: call(ana, "GET", "/batches?limit=200"))

    call(ines, "POST", f"/batches/{waiting['id']}/inspection", {"faults": []}, 201)

    # Each of these fails, and is rechecked twice, with the most faults. A third rework then waits.
    for n in range(REWORKED):
        tags = [f"R{n:03}{i:028}" for i in range(500)]
        path = f"/batches/{fix(ana, tags)['id']}"
        findings = {"faults": [{"garment": tag, "severity": "minor", "note": "n" * 40}
                               for tag in tags * 4]}
        call(ines, "POST", path + "/inspection", findings, 201)
        call(ana, "POST", path + "/appeal", {"reason": "r" * 2000}, 201)
        rework = {"garments": tags, "note": "\x01" * 2000}
        for number in 1, 2:
            call(ana, "POST", path + "/reworks", rework, 201)
            call(ines, "POST", f"{path}/reworks/{number}/recheck", findings, 201)
        timed("present the most garments", lambda: call(ana, "POST", path + "/reworks", rework, 201))

    for name in "reworks", "appeals":
        assert timed(f"list the {name}", lambda: count_batches(ines, f"/queue/{name}")) == REWORKED
    assert timed("list them all", lambda: count_batches(ana, "/batches")) == HISTORY + REWORKED + 2
    timed("recheck the most faults",
          lambda: call(ines, "POST", path + "/reworks/3/recheck", findings, 201))
    ruled = timed("rule on it", lambda: call(ivo, "POST", path + "/ruling", ruling, 201))
    assert ruled["may_label"] == tags

    # The most missing garments, and then the most minor faults that a recheck can clear.
    thresholds["pass_mark"].update(faults_per_100=300)
    adopt(ana, thresholds)
    tags = [f"M{i:031}" for i in range(500)]
    path = f"/batches/{fix(ana, tags)['id']}"
    faults = [{"garment": tag, "severity": "missing"} for tag in tags * 4]
    call(ines, "POST", path + "/inspection", {"faults": faults}, 201)
    call(ana, "POST", path + "/appeal", {"reason": "They were at a fair"}, 201)
    call(ana, "POST", path + "/reworks", {"garments": tags}, 201)
    ruled = timed("excuse the most missing", lambda: call(ivo, "POST", path + "/ruling", ruling, 201))
    assert ruled["status"] == "passed" and ruled["may_label"] == []
    findings = {"faults": [{"garment": tag, "severity": "minor"} for tag in tags * 3]}
    rechecked = timed("clear the most faults",
                      lambda: call(ines, "POST", path + "/reworks/1/recheck", findings, 201))
    assert rechecked["may_label"] == tags

    # With a sample of one, all the others can be taken out.
    thresholds["sampling"].update(normal_sample=1, tightened_sample=1)
    adopt(ana, thresholds)
    for n in range(EMPTIED):
        batch = fix(ana, [f"E{n:03}{i:028}" for i in range(500)])
        path = f"/batches/{batch['id']}"
        sample = call(ines, "GET", path)["draw"]["sample"]
        undrawn = [tag for tag in reversed(batch["garments"]) if tag not in sample]
        timed("take out the most garments",
              lambda: [call(ana, "DELETE", f"{path}/garments/{tag}") for tag in undrawn])

    timed("restart again", server.restart)
    assert call(ana, "GET", path) == {**batch, "garments": sample, "taken_out": undrawn}
    assert call(ines, "GET", path)["draw"]["sample"] == sample
    assert timed("list what waits", lambda: count_batches(ines, "/queue/inspections")) == EMPTIED

    # JSON takes six bytes for each of these characters.
    longest = "\x01" * 4096
    for old in PASSWORD, longest:
        change = {"old_password": old, "new_password": longest}
        ana = timed("take the longest password", lambda: call(ana, "POST", "/password", change))

    server.stop_cleanly()
