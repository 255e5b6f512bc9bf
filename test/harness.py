"""What the scripts share: running copies of the built server, and calling them."""
import csv
import io
import json
import os
import subprocess
import time
import urllib.error
import urllib.request
from contextlib import contextmanager

PORTS = [int(os.environ["PORT"]), int(os.environ["PORT"]) + 1]
ADMIN = {"name": "root", "password": "the password of root"}


def send(port, method, path, body=None, token=None):
    headers = {"content-type": "application/json"}
    if token:
        headers["authorization"] = f"Bearer {token}"
    data = None if body is None else json.dumps(body).encode()
    request = urllib.request.Request(f"http://127.0.0.1:{port}{path}", data, headers, method=method)
    try:
        with urllib.request.urlopen(request, timeout=60) as reply:
            return reply.status, reply.read().decode("utf-8-sig")
    except urllib.error.HTTPError as reply:
        return reply.code, reply.read().decode()


def expect(status, method, path, body=None, token=None):
    got, text = send(PORTS[0], method, path, body, token)
    assert got == status, (method, path, got, text)
    return text if path.endswith(".csv") else json.loads(text)


def wait_for(port):
    for _ in range(600):
        try:
            if send(port, "GET", "/healthz")[0] == 200:
                return
        except OSError:
            pass
        time.sleep(0.1)
    raise TimeoutError(f"no server on port {port}")


def sql(statements):
    """Runs them in one transaction, and returns the rows that they print."""
    psql = ["psql", os.environ["DATABASE_URL"], "-XqAt", "-v", "ON_ERROR_STOP=1", "-c", statements]
    return subprocess.run(psql, check=True, stdout=subprocess.PIPE, text=True).stdout.splitlines()


def add_approved(token, name, count, mzs, assignments):
    """Adds a batch at 50 ppm with this many approved features, and returns its id and the first's.
    That one goes through the API, and the others are copies of its rows."""
    batch = expect(201, "POST", "/batches", {"name": name, "tolerance_ppm": 50}, token)["id"]
    body = {"name": "f1", "peaks": [{"mz": mz, "intensity": 1} for mz in mzs]}
    first = expect(201, "POST", f"/batches/{batch}/features", body, token)["id"]
    expect(200, "PUT", f"/features/{first}/assignments", {"revision": 1, **assignments}, token)
    expect(200, "PUT", f"/features/{first}/status", {"revision": 2, "status": "approved"}, token)

    columns = {
        "peak": "number, mz, intensity",
        "monoisotopic": "peak",
        "adduct": "peak, adduct, charge, molecules, water_losses",
        "isotope": "peak, neutrons, of_peak, heavy",
    }
    copies = [
        f"""with original as materialized (select * from {table} where feature_id = {first})
        insert into {table} (feature_id, {names}) select id, {names} from feature, original
        where batch_id = {batch} and id > {first} order by id"""
        for table, names in columns.items()
    ]

    # A foreign key that's added afterwards is checked many times faster.
    keys = "from pg_constraint where contype = 'f' and conrelid::regclass::text in " + str(tuple(columns))
    alter = "select format('alter table %s {}', conrelid::regclass, conname, pg_get_constraintdef(oid)) "
    drops = sql(alter.format("drop constraint %I") + keys)
    adds = sql(alter.format("add constraint %I %s") + keys)
    features = f"""insert into feature (batch_id, name, tolerance_ppm, status, revision, neutral_mass)
        select batch_id, 'f' || n, tolerance_ppm, status, revision, neutral_mass
        from feature, generate_series(2, {count}) n where id = {first} order by n"""
    sql(";".join([*drops, features, *copies, *adds, f"analyze feature, {', '.join(columns)}"]))
    return batch, first


def open_sheet(token, batch):
    url = f"http://127.0.0.1:{PORTS[0]}/batches/{batch}/approved.csv"
    request = urllib.request.Request(url, headers={"authorization": f"Bearer {token}"})
    return urllib.request.urlopen(request, timeout=600)


def expect_sheet(token, batch, first, count, cells):
    """Checks the sheet of a batch from `add_approved`. `cells` are a row's, from the mass on."""
    with open_sheet(token, batch) as reply:
        assert reply.headers.get_filename() == f"batch-{batch}-approved.csv"
        rows = csv.reader(io.TextIOWrapper(reply, "utf-8", newline=""))
        assert next(rows)[:2] == ["\ufefffeature_id", "name"]
        for at in range(count):
            assert next(rows) == [str(first + at), f"f{at + 1}", "3", *cells]
        assert next(rows, None) is None


@contextmanager
def servers(ports, **settings):
    """Runs a copy of the server on each port, and gives an admin's token and the processes."""
    env = {**os.environ, "ADMIN_NAME": ADMIN["name"], "ADMIN_PASSWORD": ADMIN["password"], **settings}
    running = [
        subprocess.Popen([os.environ["PROGRAM"]], env={**env, "PORT": str(port)}) for port in ports
    ]
    try:
        for port in ports:
            wait_for(port)
        yield expect(200, "POST", "/login", ADMIN)["token"], running
    finally:
        for server in running:
            server.terminate()
            server.wait()
