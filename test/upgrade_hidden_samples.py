#!/usr/bin/env python3
"""Runs the built server on data that the build of commit df6fe04 wrote, which hid no samples.

There, Ana fixed her lace batch of A-1 to A-20, which still waits. Bea's cable batch of B-1 to B-100
failed with 40 minor faults on B-72. Its recheck found the same 40, and cleared all 100.
"""
from service import Server, call, log_in


def standings(knitter):
    return {standing["technique"]: (standing["level"], standing["good_run"])
            for standing in call(knitter, "GET", "/standings")["standings"]}


with Server("before-hidden-samples.tar.gz"):
    ana, bea, ines, ivo = map(log_in, ["ana", "bea", "ines", "ivo"])
    assert standings(ana) == {"cable": ("normal", 0), "lace": ("normal", 0)}
    assert standings(bea) == {"cable": ("tightened", 0), "lace": ("normal", 0)}

    [waiting] = call(ana, "GET", "/batches")["batches"]
    assert waiting["draw"]["sample"] is None
    seen = call(ines, "GET", f"/batches/{waiting['id']}")
    assert seen["draw"]["sample"] == ["A-2", "A-12", "A-13", "A-11", "A-3"]

    [failed] = call(bea, "GET", "/batches")["batches"]
    assert failed["status"] == "failed" and failed["may_label"] == [f"B-{n}" for n in range(1, 101)]
    path = f"/batches/{failed['id']}"
    call(bea, "POST", path + "/appeal", {"reason": "Please look again"}, 201)
    ruled = call(ivo, "POST", path + "/ruling", {"is_upheld": False, "reason": "I saw 40"}, 201)
    assert ruled["may_label"] == failed["may_label"]
