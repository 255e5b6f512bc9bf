#!/usr/bin/env python3
"""Exports a sheet of 189 MB from the built server, and cuts the database off partway through."""
import time
from concurrent.futures import ThreadPoolExecutor

from harness import PORTS, add_approved, expect_sheet, send, servers, sql

FEATURES = 12_000
HEAVY = {"15N": 2, "18O": 2, "34S": 2, "37Cl": 2, "41K": 2, "81Br": 2}
MZS = [181_070_664, 203_052_609] + [235_066_553] * 198
EDIT = {
    "monoisotopic": 1,
    "isotopes": [{"peak": peak, "neutrons": 32, "of": 2, "heavy": HEAVY} for peak in range(3, 201)],
    "adducts": [
        {"peak": 1, "adduct": "proton_gain", "charge": 1},
        {"peak": 2, "adduct": "sodium_gain", "charge": 1},
    ],
}
LABEL = "M+32 (13C10 15N2 18O2 34S2 37Cl2 41K2 81Br2) 235.066553 of [M+Na]+ 203.052609"
CELLS = ["180.063388", "181.070664", "[M+H]+", "", "[M+Na]+ 203.052609", "; ".join([LABEL] * 198)]


def cut_off_an_export(batch, token):
    cut_off = """select pg_terminate_backend(pid) from pg_stat_activity
        where datname = current_database() and now() - xact_start > '0.5 s'
        and backend_type = 'client backend'"""
    with ThreadPoolExecutor(1) as pool:
        export = pool.submit(send, PORTS[0], "GET", f"/batches/{batch}/approved.csv", None, token)
        while not export.done() and not sql(cut_off):
            time.sleep(0.1)
    assert export.result()[0] == 503, export.result()[0]


with servers(PORTS[:1]) as (admin, _):
    batch, first = add_approved(admin, "plasma", FEATURES, MZS, EDIT)
    cut_off_an_export(batch, admin)
    expect_sheet(admin, batch, first, FEATURES, CELLS)
