"""What the scripts in this folder share. It has no #! line, so it isn't run as one of them."""
import base64
import collections
import contextlib
import csv
import hashlib
import http.client
import io
import itertools
import json
import os
import secrets
import subprocess
import time

ADMIN = secrets.token_hex(16)
PORT = int(os.environ["PORT"])
HASHES = {1: hashlib.sha1, 2: hashlib.sha256, 4: hashlib.sha384}
Account = collections.namedtuple("Account", "id token token_path")


# The server

@contextlib.contextmanager
def running_server(log=None, **settings):
    settings = {**os.environ, "ADMIN_TOKEN": ADMIN, **settings}
    server = subprocess.Popen([os.environ["PROGRAM"]], env=settings, stdout=subprocess.PIPE, stderr=log)
    try:
        assert server.stdout.readline().startswith(b"ready")
        yield
    finally:
        server.terminate()
        server.wait()


def encode(body):
    return json.dumps(body, separators=(",", ":"))


def begin(token, method, path, body=None, port=PORT):
    connection = http.client.HTTPConnection("127.0.0.1", port, timeout=300)
    headers = {"authorization": f"Bearer {token}", "content-type": "application/json"}
    connection.request(method, path, None if body is None else encode(body), headers)
    return connection


def send(token, method, path, body=None, status=200):
    connection = begin(token, method, path, body)
    reply = connection.getresponse()
    content = reply.read()
    connection.close()
    assert reply.status == status, (method, path, reply.status, content[:300])
    return content


def call(*args, **options):
    return json.loads(send(*args, **options))


def add_account(role):
    number = call(ADMIN, "POST", "/accounts", {"name": role, "role": role}, status=201)["id"]
    path = f"/accounts/{number}/token"
    return Account(number, call(ADMIN, "POST", path, status=201)["token"], path)


def save_filter(operator, text):
    body = {"name": secrets.token_hex(8), "filter": text}
    return f"/filters/{call(operator, 'POST', '/filters', body, status=201)['id']}"


def pages(operator, asked):
    """Yields each page of the list whose path and query are `asked`. None is read until it's wanted."""
    after = ""
    while after is not None:
        page = call(operator, "GET", f"{asked}&after={after}")
        yield page
        after = page.get("next")


def first_pages(operator, asked, count):
    """The list has to go on beyond these."""
    found = list(itertools.islice(pages(operator, asked), count))
    assert "next" in found[-1], asked
    return found


def download(operator, path, view="results", query=""):
    text = send(operator, "GET", f"{path}/{view}.csv?{query}").decode("utf-8-sig")
    return [(row["zone"], row["label"]) for row in csv.DictReader(io.StringIO(text))]


# Observations

def new_key(material, signature="verified"):
    public_key = base64.b64encode(material).decode()
    return {"flags": 257, "algorithm": 13, "public_key": public_key, "signature": signature}


def ds_for(zone, key, digest_type):
    header = key["flags"].to_bytes(2, "big") + bytes([key.get("protocol", 3), 13])
    data = header + base64.b64decode(key["public_key"])
    total = sum(data[0::2]) * 256 + sum(data[1::2])
    owner = b"".join(bytes([len(label)]) + label.encode() for label in zone.split(".")) + b"\0"
    return {
        "key_tag": (total + (total >> 16)) & 0xFFFF,
        "algorithm": 13,
        "digest_type": digest_type,
        "digest": HASHES[digest_type](owner + data).hexdigest(),
    }


def observation(zone, ds, keys, second=0, parent="secure"):
    return {
        "zone": zone,
        "observed_at": f"2020-01-01T00:00:{second:02}Z",
        "registrar": "north",
        "parent_status": parent,
        "ds": ds,
        "keys": keys,
    }


# The database

def psql(statement):
    command = ["psql", "-qAt", os.environ["DATABASE_URL"], "-c", statement]
    return subprocess.run(command, check=True, stdout=subprocess.PIPE, text=True).stdout


@contextlib.contextmanager
def locked(statement):
    command = ["psql", "-qAt", os.environ["DATABASE_URL"]]
    with subprocess.Popen(command, stdin=subprocess.PIPE, stdout=subprocess.PIPE, text=True) as session:
        print(f"begin; {statement}; select 'held';", file=session.stdin, flush=True)
        assert "held\n" in session.stdout
        yield


def add_large_result(zones, label, hours=1):
    """Adds z1.large.test and so on, each seen once. They copy a stored observation with this label,
    and zone n's time is n % hours later."""
    psql(f"""
        with added as (
          insert into observation
            (probe_id, zone, observed_at, registrar, parent_status, ds, keys, label, reason, explanation)
          select probe_id, 'z' || n || '.large.test', observed_at + n % {hours} * interval '1 hour', registrar,
            parent_status, '[]', '[]', label, reason, explanation
          from generate_series(1, {zones}) n, (select * from observation where label = '{label}' limit 1) one
          returning *
        ), noted as (
          insert into delegation
          select 'test.large.' || split_part(zone, '.', 1) || '.', zone, label, reason, explanation,
            registrar, parent_status, observed_at, id, observed_at
          from added
          returning *)
        insert into label_change select * from noted""")


def wait_for_connections(condition, is_enough):
    others = f"""
        select count(*) from pg_stat_activity
        where datname = current_database() and backend_type = 'client backend' and pid <> pg_backend_pid()
          and {condition}"""
    deadline = time.monotonic() + 60
    while not is_enough(int(psql(others))):
        assert time.monotonic() < deadline, f"waited a minute on the connections where {condition}"
        time.sleep(0.05)


def wait_for_statistics(still_open=0):
    """Postgres counts what a connection has done, at the latest when it ends."""
    wait_for_connections("true", lambda n: n <= still_open)
    if int(psql("show server_version_num")) < 150000:
        time.sleep(1)  # Its counts go through another process.


def rows_read_so_far(tables, still_open=0):
    wait_for_statistics(still_open)
    return int(psql(f"""
        select sum(seq_tup_read + (select sum(idx_tup_read) from pg_stat_user_indexes where relid = t.relid))
        from pg_stat_user_tables t where relname = any('{{{",".join(tables)}}}')"""))


def zones_read_so_far():
    return rows_read_so_far(["delegation"])
