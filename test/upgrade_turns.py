#!/usr/bin/env python3
"""Runs the built server on data that the build of commit 854dcc4 wrote, before batches had turns.

There, Ana declared lace batches R, Q and P, each of one garment with that tag. She fixed P, Q and R
in that order, a second apart, and Ines inspected only R, without faults. Rosa and Rita are both
coordinators.
"""
from service import Server, call, fix, log_in


def inspect(batch, status):
    return call(ines, "POST", f"/batches/{batch}/inspection", {"faults": []}, status)


def lace():
    report = call(ana, "GET", "/standings/lace")
    oldest_first = [entry["batch"] for entry in reversed(report["evidence"])]
    return report["standing"]["level"], report["standing"]["good_run"], oldest_first


with Server("before-turns.tar.gz") as server:
    ana, ines = log_in("ana"), log_in("ines")
    ids = {batch["garments"][0]: batch["id"] for batch in call(ana, "GET", "/batches")["batches"]}
    p, q, r = ids["P"], ids["Q"], ids["R"]
    assert lace() == ("normal", 1, [r])

    s = fix(ana, ["S"])["id"]
    assert [batch["id"] for batch in call(ines, "GET", "/queue/inspections")["batches"]] == [p, q, s]
    for batch in q, s:
        refusal = inspect(batch, 409)
        assert refusal["error"] == "earlier_batch_waiting" and p in refusal["message"]

    for batch in p, q, s:
        inspect(batch, 201)
    assert lace() == ("normal", 4, [r, p, q, s])

    # Both coordinators stay until a handover, which replaces them both.
    rosa, rita = log_in("rosa"), log_in("rita")
    for person in rosa, rita:
        call(person, "GET", "/people")

    server.restart("marta")
    call(log_in("marta"), "GET", "/people")
    for person in rosa, rita:
        call(person, "GET", "/people", status=403)
