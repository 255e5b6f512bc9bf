#!/usr/bin/env python3
"""Narrows a batch of 200,000 features while crowds import into it and edit it, and times the calls
of another batch. README.md says how to run it."""
import os
import sys
import time
from concurrent.futures import ThreadPoolExecutor

sys.path.append(os.path.join(os.path.dirname(__file__), "../test"))
from harness import PORTS, add_approved, expect, send, servers, sql

CURATOR = {"name": "ann", "password": "the password of ann"}
MZS = [181_070_664, 203_052_609]
PEAKS = [{"mz": mz, "intensity": 1} for mz in MZS]
EDIT = {
    "monoisotopic": 1,
    "isotopes": [],
    "adducts": [
        {"peak": 1, "adduct": "proton_gain", "charge": 1},
        {"peak": 2, "adduct": "sodium_gain", "charge": 1},
    ],
}


def narrow(tolerance, port, callers):
    """The correction is sent to `port`, and every other call to the first server."""

    def revision_of(feature):
        return expect(200, "GET", f"/features/{feature}", token=admin)["revision"]

    def keep_importing(caller):
        statuses = []
        while not corrected.done():
            body = {"name": f"{tolerance} {caller} {len(statuses)}", "peaks": PEAKS}
            statuses.append(send(PORTS[0], "POST", f"/batches/{plasma}/features", body, admin)[0])
        return statuses

    def keep_editing(caller):
        feature = first_in_plasma + caller
        before, statuses = revision_of(feature), []
        while not corrected.done():
            body = {"revision": before + statuses.count(200), **EDIT}
            statuses.append(send(PORTS[0], "PUT", f"/features/{feature}/assignments", body, admin)[0])
        assert revision_of(feature) == before + statuses.count(200)
        return statuses

    times = []

    def timed(status, method, path, body=None):
        began = time.monotonic()
        reply = expect(status, method, path, body, admin)
        times.append(time.monotonic() - began)
        return reply

    def use_urine():
        revision = timed(200, "GET", f"/features/{in_urine}")["revision"]
        timed(200, "PUT", f"/features/{in_urine}/assignments", {"revision": revision, **EDIT})
        timed(201, "POST", f"/batches/{urine}/features", {"name": str(revision), "peaks": PEAKS})
        timed(200, "GET", f"/batches/{urine}/features")
        timed(200, "GET", f"/batches/{urine}/approved.csv")
        timed(200, "POST", "/login", CURATOR)

    with ThreadPoolExecutor(callers + 1) as pool:
        body = {"tolerance_ppm": tolerance}
        corrected = pool.submit(send, port, "PUT", f"/batches/{plasma}/tolerance", body, admin)
        imports = [pool.submit(keep_importing, n) for n in range(0, callers, 2)]
        edits = [pool.submit(keep_editing, n) for n in range(1, callers, 2)]
        while not corrected.done():
            use_urine()
            time.sleep(0.2)

    statuses = {status for caller in imports + edits for status in caller.result()}
    print(f"{callers} callers got {statuses}, and urine's slowest call took {max(times):.2f} s")
    assert corrected.result()[0] == 200 and max(times) < 0.5
    assert statuses <= ({200, 201} if callers <= 4 else {200, 201, 503})

    imported = {
        f"{tolerance} {2 * at} {turn}"
        for at, caller in enumerate(imports)
        for turn, status in enumerate(caller.result())
        if status == 201
    }
    assert set(sql(f"select name from feature where name like '{tolerance} %'")) == imported
    assert sql(f"select distinct tolerance_ppm from feature where batch_id = {plasma}") == [str(tolerance)]


with servers(PORTS) as (admin, _):
    expect(201, "POST", "/curators", CURATOR, admin)
    urine, in_urine = add_approved(admin, "urine", 10, MZS, EDIT)
    plasma, first_in_plasma = add_approved(admin, "plasma", 200_000, MZS, EDIT)
    narrow(40, PORTS[0], callers=4)
    narrow(30, PORTS[1], callers=4)
    narrow(20, PORTS[0], callers=32)
    narrow(10, PORTS[1], callers=32)
