#!/usr/bin/env python3
"""Exports a sheet of 189 MB from a server that has less memory than that, cuts the database off
partway through, and has many callers download at once."""
import glob
import os
import time
from concurrent.futures import ThreadPoolExecutor
from tempfile import TemporaryDirectory

from harness import PORTS, add_approved, expect_sheet, open_sheet, send, servers, sql

FEATURES = 12_000
HEAVY = {"15N": 2, "18O": 2, "34S": 2, "37Cl": 2, "41K": 2, "81Br": 2}
MZS = [181_070_664, 203_052_609] + [235_066_553] * 198
EDIT = {
    "monoisotopic": 1,
    "isotopes": [{"peak": peak, "neutrons": 32, "of": 2, "heavy": HEAVY} for peak in range(3, 201)],
    "adducts": [
        {"peak": 1, "adduct": "proton_gain", "charge": 1},
        {"peak": 2, "adduct": "sodium_gain", "charge": 1},
    ],
}
LABEL = "M+32 (13C10 15N2 18O2 34S2 37Cl2 41K2 81Br2) 235.066553 of [M+Na]+ 203.052609"
CELLS = ["180.063388", "181.070664", "[M+H]+", "", "[M+Na]+ 203.052609", "; ".join([LABEL] * 198)]


def cut_off_an_export(batch, token):
    cut_off = """select pg_terminate_backend(pid) from pg_stat_activity
        where datname = current_database() and now() - xact_start > '0.5 s'
        and backend_type = 'client backend'"""
    with ThreadPoolExecutor(1) as pool:
        export = pool.submit(send, PORTS[0], "GET", f"/batches/{batch}/approved.csv", None, token)
        while not export.done() and not sql(cut_off):
            time.sleep(0.1)
    assert export.result()[0] == 503, export.result()[0]


def stall_downloads(token):
    """Callers who stop reading keep nobody else from a sheet, however many they are."""
    count = 500
    batch, first = add_approved(token, "urine", count, MZS, EDIT)
    with ThreadPoolExecutor(20) as pool:
        stalled = list(pool.map(lambda _: open_sheet(token, batch), range(20)))
    expect_sheet(token, batch, first, count, CELLS)

    assert stalled[0].read().count(b"\r\n") == 1 + count
    for reply in stalled:
        reply.close()


def expect_space_given_back(server, folder):
    """A file that has lost its name takes space until it's closed."""
    for _ in range(100):
        open_files = [os.path.realpath(fd) for fd in glob.glob(f"/proc/{server.pid}/fd/*")]
        if not os.listdir(folder) and not any(path.startswith(folder) for path in open_files):
            return
        time.sleep(0.1)
    raise AssertionError((os.listdir(folder), open_files))


with (
    TemporaryDirectory() as folder,
    servers(PORTS[:1], STET_MEMORY="128M", TMPDIR=folder) as (admin, [server]),
):
    stall_downloads(admin)
    batch, first = add_approved(admin, "plasma", FEATURES, MZS, EDIT)
    cut_off_an_export(batch, admin)
    expect_sheet(admin, batch, first, FEATURES, CELLS)
    expect_space_given_back(server, folder)
