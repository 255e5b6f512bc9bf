#!/usr/bin/env python3
"""Exports 400,000 features with four adducts and six isotopes each, to three callers at once, from
a server that has less memory than one sheet. README.md says how to run it."""
import os
import sys
import time
from concurrent.futures import ThreadPoolExecutor

sys.path.append(os.path.join(os.path.dirname(__file__), "../test"))
from harness import PORTS, add_approved, expect_sheet, servers

FEATURES = 400_000
IONS = {
    "proton_gain": 181_070_664,
    "ammonium_gain": 198_097_214,
    "sodium_gain": 203_052_609,
    "potassium_gain": 219_026_546,
}
MZS = [*IONS.values(), *(IONS["sodium_gain"] + n * 1_003_355 for n in range(1, 7))]
EDIT = {
    "monoisotopic": 1,
    "isotopes": [{"peak": 4 + n, "neutrons": n, "of": 3} for n in range(1, 7)],
    "adducts": [{"peak": at + 1, "adduct": name, "charge": 1} for at, name in enumerate(IONS)],
}
CELLS = [
    "180.063388",
    "181.070664",
    "[M+H]+",
    "",
    "[M+NH4]+ 198.097214; [M+Na]+ 203.052609; [M+K]+ 219.026546",
    "; ".join(f"M+{n} {MZS[3 + n] / 1e6:.6f} of [M+Na]+ 203.052609" for n in range(1, 7)),
]

with servers(PORTS[:1], STET_MEMORY="128M") as (admin, _):
    batch, first = add_approved(admin, "plasma", FEATURES, MZS, EDIT)
    began = time.monotonic()
    with ThreadPoolExecutor(3) as pool:
        list(pool.map(lambda _: expect_sheet(admin, batch, first, FEATURES, CELLS), range(3)))
    print(f"the sheets took {time.monotonic() - began:.0f} s")
