#!/usr/bin/env python3
"""Runs two copies of the built server on one database. Curators race to edit a feature through
both, the largest features go through every route, and one server is read, or corrects a tolerance,
while the other is edited."""
import csv
import io
import json
import time
from concurrent.futures import ThreadPoolExecutor

from harness import PORTS, expect, send, servers

PROTON = 1_007_276
WATER = 18_010_565
MAX_PEAKS = 200
MAX_MZ = 100_000_000_000


def import_feature(name, mzs, token, batch=1):
    body = {"name": name, "peaks": [{"mz": mz, "intensity": 2**63 - 1} for mz in mzs]}
    return expect(201, "POST", f"/batches/{batch}/features", body, token)["id"]


def race(token):
    curators = 8
    feature = import_feature("contested", [100_000_000 + n for n in range(curators)], token)

    def edit(revision, peak):
        body = {
            "revision": revision,
            "monoisotopic": peak,
            "isotopes": [],
            "adducts": [{"peak": peak, "adduct": "proton_gain", "charge": 1}],
        }
        return send(PORTS[peak % 2], "PUT", f"/features/{feature}/assignments", body, token)

    with ThreadPoolExecutor(curators) as pool:
        for revision in range(1, 31):
            replies = sorted(pool.map(lambda peak: edit(revision, peak), range(1, curators + 1)))
            assert [status for status, _ in replies] == [200] + [409] * (curators - 1), replies
            stored = expect(200, "GET", f"/features/{feature}", token=token)
            assert stored == json.loads(replies[0][1]) and stored["revision"] == revision + 1


def largest_feature(token):
    numbers = range(1, MAX_PEAKS + 1)
    feature = import_feature("\U0001f9ea" * 200, [MAX_MZ] * MAX_PEAKS, token)
    path = f"/features/{feature}"
    adducts = [{"peak": peak, "adduct": "proton_loss", "charge": 20} for peak in numbers]
    edit = {"revision": 1, "monoisotopic": 1, "isotopes": [], "adducts": adducts}

    adducts[99]["charge"] = 1
    assert expect(422, "PUT", f"{path}/assignments", edit, token)["peak"] == 100
    adducts[99]["charge"] = 20
    mass = 20 * (MAX_MZ + PROTON)
    assert expect(200, "PUT", f"{path}/assignments", edit, token)["neutral_mass"] == mass

    expect(200, "PUT", f"{path}/status", {"revision": 2, "status": "approved"}, token)
    found = expect(200, "GET", f"/batches/1/features?min_mass={mass}&min_mz={MAX_MZ}", token=token)
    assert [item["id"] for item in found["items"]] == [feature]

    [row] = csv.DictReader(io.StringIO(expect(200, "GET", "/batches/1/approved.csv", token=token)))
    assert row["neutral_mass"] == "2000020.145520", row["neutral_mass"]
    assert row["other_adducts"].split("; ") == ["[M-20H]20- 100000.000000"] * (MAX_PEAKS - 1)


def largest_cluster(token, ions):
    """The first peaks are ions, and all the rest are isotopes with every heavy atom. None belongs
    to the monoisotopic peak."""
    name = f"{ions} ions"
    batch = expect(201, "POST", "/batches", {"name": name, "tolerance_ppm": 0}, token)["id"]
    heavy = {"15N": 10, "18O": 10, "34S": 10, "37Cl": 10, "41K": 2, "81Br": 6}
    ion_mz = MAX_MZ - 99_972_180 // 20  # The spacing, at a charge of 20.
    mzs = [ion_mz] * ions + [MAX_MZ] * (MAX_PEAKS - ions)
    feature = import_feature(name, mzs, token, batch)
    path = f"/features/{feature}"

    ion = {"adduct": "proton_loss", "charge": 20, "molecules": 3, "water_losses": 3}
    adducts = [{"peak": peak, **ion} for peak in range(1, ions + 1)]
    isotopes = [
        {"peak": peak, "neutrons": 100, "of": 2 + peak % (ions - 1), "heavy": heavy}
        for peak in range(ions + 1, MAX_PEAKS + 1)
    ]
    edit = {"revision": 1, "monoisotopic": 1, "isotopes": isotopes, "adducts": adducts}

    isotopes[-1]["neutrons"] = 99
    assert expect(422, "PUT", f"{path}/assignments", edit, token)["peak"] == MAX_PEAKS
    isotopes[-1]["neutrons"] = 100
    saved = expect(200, "PUT", f"{path}/assignments", edit, token)
    assert (saved["isotopes"], saved["adducts"]) == (isotopes, adducts)
    assert saved["neutral_mass"] == round((20 * (ion_mz + PROTON) + 3 * WATER) / 3)
    assert expect(200, "GET", path, token=token) == saved

    expect(200, "PUT", f"{path}/status", {"revision": 2, "status": "approved"}, token)
    sheet = expect(200, "GET", f"/batches/{batch}/approved.csv", token=token)
    [row] = csv.DictReader(io.StringIO(sheet))
    label = "M+100 (13C14 15N10 18O10 34S10 37Cl10 41K2 81Br6) 100000.000000"
    wanted = [f"{label} of [3M-20H-3H2O]20- 99995.001391"] * len(isotopes)
    assert (row["isotopes"], row["other_isotopes"].split("; ")) == ("", wanted)


def read_during_edits(token):
    """A curator approves one set of assignments for each feature, and keeps replacing it with
    another that's never approved. No sheet may have any of that one, and no reader a mixture."""
    batch = expect(201, "POST", "/batches", {"name": "urine", "tolerance_ppm": 5}, token)["id"]

    # Long rows make a sheet that the database sends in several parts.
    numbers = range(1, MAX_PEAKS + 1)
    mzs = [200_000_000] * MAX_PEAKS
    features = [import_feature(f"busy {n}", mzs, token, batch) for n in range(12)]

    def assignments(monoisotopic, adduct):
        adducts = [{"peak": peak, "adduct": adduct, "charge": 1} for peak in numbers]
        return {"monoisotopic": monoisotopic, "isotopes": [], "adducts": adducts}

    good, draft = assignments(1, "proton_gain"), assignments(2, "proton_loss")

    # Each cycle makes three revisions: the draft, the good set, and its approval.
    def cycle(feature, revision):
        path = f"/features/{feature}"
        for route, body in [
            ("assignments", {"revision": revision, **draft}),
            ("assignments", {"revision": revision + 1, **good}),
            ("status", {"revision": revision + 2, "status": "approved"}),
        ]:
            status, text = send(PORTS[1], "PUT", f"{path}/{route}", body, token)
            assert status == 200, text

    def keep_editing():
        for revision in range(4, 16, 3):
            for feature in features:
                cycle(feature, revision)

    def check_sheet():
        sheet = expect(200, "GET", f"/batches/{batch}/approved.csv", token=token)
        rows = list(csv.DictReader(io.StringIO(sheet)))

        # At any one moment, only one feature is being edited.
        assert len({row["feature_id"] for row in rows}) == len(rows) >= len(features) - 1
        for row in rows:
            assert int(row["revision"]) % 3 == 1, row["revision"]
            assert (row["neutral_mass"], row["monoisotopic_adduct"]) == ("198.992724", "[M+H]+")
            assert row["other_adducts"].split("; ") == ["[M+H]+ 200.000000"] * (MAX_PEAKS - 1)
        return len(rows)

    def check_opened(feature):
        opened = expect(200, "GET", f"/features/{feature}", token=token)
        wanted = draft if opened["revision"] % 3 == 2 else good
        assert {field: opened[field] for field in wanted} == wanted, opened["revision"]

    def keep_reading(editor, read):
        while not editor.done():
            read()

    for feature in features:
        cycle(feature, 1)
    with ThreadPoolExecutor(3) as pool:
        editor = pool.submit(keep_editing)
        readers = [
            pool.submit(keep_reading, editor, check_sheet),
            pool.submit(keep_reading, editor, lambda: [check_opened(each) for each in features]),
        ]
        for task in [editor, *readers]:
            task.result()
    assert check_sheet() == len(features)


def correct(batch, tolerance, token):
    body = {"tolerance_ppm": tolerance}
    return send(PORTS[0], "PUT", f"/batches/{batch}/tolerance", body, token)[0]


def correct_during_work(token):
    """In each round the tolerance goes from 50 to 5 while features are imported, and while a curator
    saves adducts that are 8 ppm apart. Either the edit or the correction has to lose."""
    batch = expect(201, "POST", "/batches", {"name": "serum", "tolerance_ppm": 50}, token)["id"]
    drifted = [181_070_664, 203_054_049]
    path = f"/features/{import_feature('drifted', drifted, token, batch)}"
    adducts = [
        {"peak": 1, "adduct": "proton_gain", "charge": 1},
        {"peak": 2, "adduct": "sodium_gain", "charge": 1},
    ]

    def edit(revision, adducts):
        body = {"revision": revision, "monoisotopic": 1, "isotopes": [], "adducts": adducts}
        return send(PORTS[1], "PUT", f"{path}/assignments", body, token)[0]

    def after(delay, call, *args):
        time.sleep(max(delay, 0))
        return call(*args)

    revision = 1
    with ThreadPoolExecutor(5) as pool:
        for turn in range(100):
            head_start = (turn % 20 - 10) / 5_000
            edited = pool.submit(after, -head_start, edit, revision, adducts)
            corrected = pool.submit(after, head_start, correct, batch, 5, token)
            imports = [
                pool.submit(import_feature, f"{turn} {n}", drifted, token, batch) for n in range(3)
            ]

            outcome = (corrected.result(), edited.result())
            imported = [expect(200, "GET", f"/features/{f.result()}", token=token) for f in imports]
            stored = expect(200, "GET", path, token=token)
            assert (outcome, stored["tolerance_ppm"], stored["adducts"]) in [
                ((200, 422), 5, []),
                ((409, 200), 50, adducts),
            ], (outcome, stored)
            assert all(each["tolerance_ppm"] == stored["tolerance_ppm"] for each in imported)

            assert edit(stored["revision"], []) == 200 and correct(batch, 50, token) == 200
            revision = stored["revision"] + 1


def correct_largest_features(token):
    """The batch takes several reads to check, and only its last feature doesn't fit 0 ppm."""
    batch = expect(201, "POST", "/batches", {"name": "large", "tolerance_ppm": 50}, token)["id"]
    adducts = [{"peak": n + 1, "adduct": "proton_loss", "charge": 20} for n in range(MAX_PEAKS)]
    edit = {"revision": 1, "monoisotopic": 1, "isotopes": [], "adducts": adducts}
    for n, last_mz in enumerate([MAX_MZ] * 200 + [MAX_MZ - 1]):
        feature = import_feature(str(n), [MAX_MZ] * (MAX_PEAKS - 1) + [last_mz], token, batch)
        expect(200, "PUT", f"/features/{feature}/assignments", edit, token)

    refused = expect(409, "PUT", f"/batches/{batch}/tolerance", {"tolerance_ppm": 0}, token)
    assert (refused["feature_id"], refused["peak"]) == (feature, MAX_PEAKS), refused
    assert correct(batch, 1, token) == 200
    assert expect(200, "GET", f"/features/{feature}", token=token)["tolerance_ppm"] == 1


with servers(PORTS) as (admin, _):
    expect(201, "POST", "/batches", {"name": "plasma", "tolerance_ppm": 1000}, admin)
    race(admin)
    largest_feature(admin)
    for ions in [2, MAX_PEAKS // 2]:
        largest_cluster(admin, ions)
    read_during_edits(admin)
    correct_during_work(admin)
    correct_largest_features(admin)
