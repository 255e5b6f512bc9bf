#!/usr/bin/env python3
"""Runs two copies of the built server on one database. Curators race to edit a feature through
both, and then the largest feature goes through every route."""
import csv
import io
import json
import os
import subprocess
import time
import urllib.error
import urllib.request
from concurrent.futures import ThreadPoolExecutor

PORTS = [int(os.environ["PORT"]), int(os.environ["PORT"]) + 1]
ADMIN = {"name": "root", "password": "the password of root"}
PROTON = 1_007_276
MAX_PEAKS = 200
MAX_MZ = 100_000_000_000


def send(port, method, path, body=None, token=None):
    headers = {"content-type": "application/json"}
    if token:
        headers["authorization"] = f"Bearer {token}"
    data = None if body is None else json.dumps(body).encode()
    request = urllib.request.Request(f"http://127.0.0.1:{port}{path}", data, headers, method=method)
    try:
        with urllib.request.urlopen(request, timeout=60) as reply:
            return reply.status, reply.read().decode("utf-8-sig")
    except urllib.error.HTTPError as reply:
        return reply.code, reply.read().decode()


def expect(status, method, path, body=None, token=None):
    got, text = send(PORTS[0], method, path, body, token)
    assert got == status, (method, path, got, text)
    return text if path.endswith(".csv") else json.loads(text)


def wait_for(port):
    for _ in range(600):
        try:
            if send(port, "GET", "/healthz")[0] == 200:
                return
        except OSError:
            pass
        time.sleep(0.1)
    raise TimeoutError(f"no server on port {port}")


def import_feature(name, mzs, token):
    peaks = [{"mz": mz, "intensity": 2**63 - 1} for mz in mzs]
    return expect(201, "POST", "/batches/1/features", {"name": name, "peaks": peaks}, token)["id"]


def race(token):
    curators = 8
    feature = import_feature("contested", [100_000_000 + n for n in range(curators)], token)

    def edit(revision, peak):
        body = {
            "revision": revision,
            "monoisotopic": peak,
            "isotopes": [],
            "adducts": [{"peak": peak, "adduct": "proton_gain", "charge": 1}],
        }
        return send(PORTS[peak % 2], "PUT", f"/features/{feature}/assignments", body, token)

    with ThreadPoolExecutor(curators) as pool:
        for revision in range(1, 31):
            replies = sorted(pool.map(lambda peak: edit(revision, peak), range(1, curators + 1)))
            assert [status for status, _ in replies] == [200] + [409] * (curators - 1), replies
            stored = expect(200, "GET", f"/features/{feature}", token=token)
            assert stored == json.loads(replies[0][1]) and stored["revision"] == revision + 1


def largest_feature(token):
    numbers = range(1, MAX_PEAKS + 1)
    feature = import_feature("\U0001f9ea" * 200, [MAX_MZ] * MAX_PEAKS, token)
    path = f"/features/{feature}"
    adducts = [{"peak": peak, "adduct": "proton_loss", "charge": 20} for peak in numbers]
    edit = {"revision": 1, "monoisotopic": 1, "isotopes": [], "adducts": adducts}

    adducts[99]["charge"] = 1
    assert expect(422, "PUT", f"{path}/assignments", edit, token)["peak"] == 100
    adducts[99]["charge"] = 20
    mass = 20 * (MAX_MZ + PROTON)
    assert expect(200, "PUT", f"{path}/assignments", edit, token)["neutral_mass"] == mass

    expect(200, "PUT", f"{path}/status", {"revision": 2, "status": "approved"}, token)
    found = expect(200, "GET", f"/batches/1/features?min_mass={mass}&min_mz={MAX_MZ}", token=token)
    assert [item["id"] for item in found["items"]] == [feature]

    [row] = csv.DictReader(io.StringIO(expect(200, "GET", "/batches/1/approved.csv", token=token)))
    assert row["neutral_mass"] == "2000020.145520", row["neutral_mass"]
    assert row["other_adducts"].split("; ") == ["[M-20H]20- 100000.000000"] * (MAX_PEAKS - 1)


settings = {**os.environ, "ADMIN_NAME": ADMIN["name"], "ADMIN_PASSWORD": ADMIN["password"]}
servers = [
    subprocess.Popen([os.environ["PROGRAM"]], env={**settings, "PORT": str(port)}) for port in PORTS
]
try:
    for port in PORTS:
        wait_for(port)
    admin = expect(200, "POST", "/login", ADMIN)["token"]
    expect(201, "POST", "/batches", {"name": "plasma", "tolerance_ppm": 1000}, admin)
    race(admin)
    largest_feature(admin)
finally:
    for server in servers:
        server.terminate()
        server.wait()
