#!/usr/bin/env python3
"""Runs the built server on data that the build of commit 20542ec wrote, which had no `taken_out`.

There, Ana's lace batch of A-1 to A-20 waits for Ines.
"""
from service import Server, call, log_in

TAGS = [f"A-{n}" for n in range(1, 21)]

with Server("before-taking-out.tar.gz") as server:
    ana, ines = log_in("ana"), log_in("ines")
    [batch] = call(ana, "GET", "/batches")["batches"]
    assert batch["garments"] == TAGS and batch["taken_out"] == []

    path = f"/batches/{batch['id']}"
    smaller = call(ana, "DELETE", path + "/garments/A-1")
    assert smaller == {**batch, "garments": TAGS[1:], "taken_out": ["A-1"]}

    server.restart()
    assert call(ana, "GET", path) == smaller
    assert call(ines, "GET", path)["draw"]["sample"] == ["A-5", "A-2", "A-10", "A-8", "A-6"]
    assert call(ines, "POST", path + "/inspection", {"faults": []}, 201)["may_label"] == TAGS[1:]
