#!/usr/bin/env python3
"""Runs the built server on data that the build of commit 1a3a23c wrote, before there were reworks.

There, Ana's lace batches P and Q, of two garments each, failed in that order, and she appealed P. A
batch of Bea's waits. before-reworks.json has what that build showed each of them.
"""
import json

from service import OLD_DATA, Server, call, log_in


def queue(name):
    return [(entry["garments"][0], entry["knitter_name"])
            for entry in call(ines, "GET", f"/queue/{name}")["batches"]]


with Server("before-reworks.tar.gz") as server:
    for name, replies in json.loads((OLD_DATA / "before-reworks.json").read_text()).items():
        for batch in replies["/batches"]["batches"]:
            batch.update(reworks=[], taken_out=[])
            if batch["status"] == "awaiting_inspection":
                batch["draw"]["sample"] = None
        knitter = log_in(name)
        for path, reply in replies.items():
            assert call(knitter, "GET", path) == reply, (name, path)

    ana, ines = log_in("ana"), log_in("ines")
    assert queue("appeals") == [("P-1", "ana")] and queue("inspections") == [("W-1", "bea")]

    ids = {batch["garments"][0]: batch["id"] for batch in call(ana, "GET", "/batches")["batches"]}
    for tag in "Q-1", "P-1":
        call(ana, "POST", f"/batches/{ids[tag]}/reworks", {"garments": [tag]}, 201)
    assert queue("reworks") == [("Q-1", "ana"), ("P-1", "ana")]

    server.restart()
    assert queue("reworks") == [("Q-1", "ana"), ("P-1", "ana")]
    rechecked = call(ines, "POST", f"/batches/{ids['P-1']}/reworks/1/recheck", {"faults": []}, 201)
    assert rechecked["may_label"] == ["P-1"]
