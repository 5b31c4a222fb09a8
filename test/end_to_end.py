#!/usr/bin/env python3
"""Drives the built server: racing probes against an independent model, and the largest inputs.

ZONES sets how many zones the large result has.
"""
import contextlib
import os
import random
import select
import subprocess
import time
from concurrent.futures import ThreadPoolExecutor

from harness import (
    ADMIN, add_account, add_large_result, begin, call, download, ds_for, encode, first_pages, new_key,
    observation, psql, rows_read_so_far, running_server, save_filter, send, wait_for_connections,
    zones_read_so_far,
)

ZONES = int(os.environ.get("ZONES", 100_000))
MAX_BODY = 256 << 10


def is_usable(key):
    return key["flags"] & (256 | 128) == 256 and key.get("protocol", 3) == 3 and key["public_key"] != ""


def expected_label(seen):
    if seen["parent_status"] != "secure":
        return seen["parent_status"]
    if not seen["ds"]:
        return "insecure"
    matched = [
        [key for key in seen["keys"] if ds_for(seen["zone"], key, ds["digest_type"]) == ds]
        for ds in seen["ds"]
    ]
    signatures = [key["signature"] for keys in matched for key in keys if is_usable(key)]
    return "secure" if all(matched) and "verified" in signatures else "bogus"


def racing_probes(probe, operator):
    rng, posts = random.Random(1), []
    for zone in [f"z{n}.race.test" for n in range(250)]:
        for second in rng.sample(range(60), 4):
            states = rng.choices(["verified", "failed", "unchecked"], [3, 1, 1], k=3)
            keys = [new_key(rng.randbytes(rng.randrange(32, 520)), state) for state in states]
            changes = [{"flags": rng.getrandbits(16)}, {"protocol": rng.randrange(5)}, {"public_key": ""}]
            rng.choice(keys).update(rng.choice(changes))
            ds = [ds_for(zone, key, rng.choice([1, 2, 4])) for key in rng.sample(keys, rng.randrange(3))]
            parent = rng.choices(["secure", "insecure", "bogus"], [8, 1, 1])[0]
            posts.append(observation(zone, ds, keys[: rng.choice([2, 3, 3])], second, parent))

    # A zone's observations are next to each other, so they race.
    with ThreadPoolExecutor(16) as pool:
        replies = list(pool.map(lambda seen: call(probe, "POST", "/observations", seen, status=201), posts))
    assert [reply["label"] for reply in replies] == [expected_label(seen) for seen in posts]

    latest = {seen["zone"]: expected_label(seen) for seen in sorted(posts, key=lambda s: s["observed_at"])}
    assert set(latest.values()) == {"secure", "insecure", "bogus"}
    assert sorted(download(operator, save_filter(operator, "suffix = 'race.test'"))) == sorted(latest.items())


def racing_ties(probe, operator):
    """The server lets the last of a tie win, and the database wants the highest id. They must agree."""
    posts = [observation(f"z{n // 16}.tie.test", [], []) for n in range(480)]
    with ThreadPoolExecutor(16) as pool:
        replies = list(pool.map(lambda seen: call(probe, "POST", "/observations", seen, status=201), posts))

    last = {reply["zone"]: reply["id"] for reply in sorted(replies, key=lambda reply: reply["id"])}
    path = save_filter(operator, "suffix = 'tie.test'")
    results = call(operator, "GET", f"{path}/results")["items"]
    assert {item["zone"]: item["observation_id"] for item in results} == last


def largest_observations(probe, operator):
    zone = ".".join(["a" * 63] * 3 + ["b" * 61])
    huge = new_key(b"k" * 196_000)
    one_key = observation(zone, [ds_for(zone, huge, 4)], [huge])

    # Each DS record matches only the last of many keys that share a tag, as in the KeyTrap attack.
    keys = [new_key(bytes([n % 40, n // 40, 40 - n % 40, 50 - n // 40]), "unchecked") for n in range(1700)]
    many_keys = observation(zone, [ds_for(zone, keys[-1], 1)] * 1290, keys)

    # Keys whose signatures verified are searched more often than the rest.
    others = [{**key, "signature": "verified"} for key in keys[:-1]]
    one_unchecked = observation(zone, many_keys["ds"], others + keys[-1:])
    revoked = {**keys[-1], "flags": 385}
    one_revoked = observation(zone, [ds_for(zone, revoked, 1)] * 1290, others + [revoked])

    for seen, reason in [
        (one_key, "validated"),
        (many_keys, "signature_unchecked"),
        (one_unchecked, "signature_unchecked"),
        (one_revoked, "key_unusable"),
    ]:
        assert MAX_BODY * 0.97 < len(encode(seen)) <= MAX_BODY, len(encode(seen))
        for _ in range(10):
            assert call(probe, "POST", "/observations", seen, status=201)["reason"] == reason
    assert len(call(operator, "GET", f"/observations?zone={zone}")["items"]) == 20


def large_result(_probe, operator):
    add_large_result(ZONES, "secure")
    psql("analyze delegation, label_change")

    path = save_filter(operator, "suffix = 'large.test' and registrar = 'north'")
    assert call(operator, "GET", f"{path}/summary") == {"secure": ZONES, "insecure": 0, "bogus": 0}
    rows = download(operator, path)
    assert len(rows) == len(set(rows)) == ZONES
    assert download(operator, path, "changes") == rows
    for view in ["results", "changes"]:
        page = call(operator, "GET", f"{path}/{view}")["items"]
        assert [(item["zone"], item["label"]) for item in page] == rows[:1000]


def longest_filters(_probe, operator):
    for text, count in [
        ("suffix in (" + "'a'," * 993 + "'race.test')", 250),
        ("suffix='tie.test' and suffix not in (" + "'a'," * 989 + "'b')", 30),
        ("observation_id in (" + "0," * 1989 + "0)", 0),
    ]:
        assert 3990 < len(text) <= 4000
        path = save_filter(operator, text)
        assert sum(call(operator, "GET", f"{path}/summary").values()) == count
        assert len(call(operator, "GET", f"{path}/results")["items"]) == count
        assert len(download(operator, path)) == count
        assert len(call(operator, "GET", f"{path}/results?sort=-label_since")["items"]) == count
        assert len(download(operator, path, query="sort=label_since")) == count
        narrowest = "from=2020-01-01T00:00:00Z&to=2020-01-02T00:00:00Z&label=bogus"
        for view in ["changes", "changes.csv"]:
            send(operator, "GET", f"{path}/{view}?{narrowest}")
        assert len({zone for zone, _ in download(operator, path, "changes")}) == count


@contextlib.contextmanager
def slow_requests(operators, view):
    """Each operator asks for 20 results that take seconds. The block has to end before any does."""
    slow = " or ".join(f"explanation like '%q{n}%'" for n in range(130))
    paths = {operator: f"{save_filter(operator, slow)}/{view}" for operator in operators}
    waiting = [begin(operator, "GET", path) for operator, path in paths.items() for _ in range(20)]
    try:
        wait_for_connections("state = 'active' and query_start < now() - interval '0.2 s'", lambda n: n > 0)
        yield
        answered, _, _ = select.select([connection.sock for connection in waiting], [], [], 0)
        assert not answered, f"a caller had to wait for someone else's {view}"
    finally:
        for connection in waiting:
            connection.close()
    wait_for_connections("state <> 'idle'", lambda n: n == 0)


def slow_filters_hold_up_nobody_else(probe, operator):
    views = ["summary", "results", "results.csv", "changes", "changes.csv"]
    busy = [add_account("operator").token for _ in range(9)]
    quick = save_filter(operator, "suffix = 'tie.test'")
    for slow_view in views:
        # One operator leaves room for the others' results.
        with slow_requests(busy[:1], slow_view):
            for view in views:
                send(operator, "GET", f"{quick}/{view}")

        # However many are busy, there's room for everything else.
        with slow_requests(busy, slow_view):
            send(probe, "POST", "/observations", observation("busy.test", [], []), status=201)
            send(operator, "GET", "/observations?zone=busy.test")
            add_account("probe")


def a_burst_waits_its_turn(_probe, operator):
    path = save_filter(operator, "suffix = 'tie.test'")
    with ThreadPoolExecutor(100) as pool:
        summaries = list(pool.map(lambda _: call(operator, "GET", f"{path}/summary"), range(1000)))
    assert summaries == [{"secure": 0, "insecure": 30, "bogus": 0}] * 1000


def narrow_suffixes_use_the_index(operator):
    """These lie in the middle of the large result and after it, so a scan from either end would show."""
    for text, count in [
        ("suffix = 'z5.large.test'", 1),
        ("suffix = 'tie.test' and registrar = 'north'", 30),
        ("suffix in ('z5.large.test', 'tie.test')", 31),
    ]:
        before = zones_read_so_far()

        # After five runs on one connection, Postgres may settle on another plan.
        rounds = 8
        with running_server(SQL_POOL="1"):
            path = save_filter(operator, text)
            for _ in range(rounds):
                assert sum(call(operator, "GET", f"{path}/summary").values()) == count
                assert len(call(operator, "GET", f"{path}/results")["items"]) == count
                assert len(download(operator, path)) == count

        # The planner also looks at an index's ends.
        per_request = (zones_read_so_far() - before) / (3 * rounds)
        assert count <= per_request <= count + 20, (text, per_request)


def expect_a_page_at_a_time(operator, text, view, table):
    """Each page of the filter's view has to read about a page of the table's rows."""
    before, count = rows_read_so_far([table]), 8
    with running_server(SQL_POOL="1"):
        found = first_pages(operator, f"{save_filter(operator, text)}/{view}", count)
        assert [len(page["items"]) for page in found] == [1000] * count

    per_page = (rows_read_so_far([table]) - before) / count
    assert 1000 <= per_page <= 2000, (text[:40], per_page)


def broad_filters_read_a_page_at_a_time(operator):
    """Each of these selects nearly every zone, however it's put."""
    some = [f"'z{n}.large.test'" for n in range(2, 1000, 14)]
    listed = ",".join(some)
    for text in [
        "suffix = 'large.test'",
        "not (suffix != 'large.test' or registrar != 'north')",
        f"suffix in ('large.test',{listed})",
        f"suffix not in ({listed})",
        f"suffix = 'test' and not (registrar = 'south' or suffix in ({listed}))",
        " and ".join(f"suffix != {name}" for name in some),
        " and ".join(f"not ({name}=suffix and label='secure')" for name in some),
    ]:
        expect_a_page_at_a_time(operator, text, "results?", "delegation")


def changes_are_read_a_page_at_a_time(operator):
    """Nearly all of the changes are at one time, so a page has to start partway through those."""
    for text, query in [("true", ""), ("suffix = 'large.test'", "from=2020-01-01T00:00:00Z&label=secure")]:
        expect_a_page_at_a_time(operator, text, f"changes?{query}", "label_change")


def jit_stays_off():
    """A column's default is worked out on the server's own connection."""
    psql("""
        do $$ begin execute format('alter database %I set jit = on', current_database()); end $$;
        alter table account add column jit text default current_setting('jit')""")
    assert psql("show jit") == "on\n"
    with running_server():
        add_account("probe")
    assert psql("select jit from account order by id desc limit 1") == "off\n"


def no_token_is_handed_out_unlogged(probe):
    """The log's disk is full. An admin isn't told of a change, but a revocation still takes effect."""
    with running_server():
        leaked = add_account("operator")
    with open("/dev/full", "w") as full, running_server(log=full):
        send(leaked.token, "GET", "/filters")
        send(ADMIN, "DELETE", leaked.token_path, status=500)
        send(leaked.token, "GET", "/filters", status=401)
        assert "token" not in call(ADMIN, "POST", leaked.token_path, status=500)
        send(probe, "POST", "/observations", observation("unlogged.test", [], []), status=201)


def a_bad_setting_stops_the_start():
    others = {name: value for name, value in os.environ.items() if name not in ["ADMIN_TOKEN", "DATABASE_URL"]}
    database = {"DATABASE_URL": os.environ["DATABASE_URL"]}
    for settings, named in [
        (database, "ADMIN_TOKEN"),
        ({**database, "ADMIN_TOKEN": "t" * 15}, "ADMIN_TOKEN"),
        ({"ADMIN_TOKEN": "t" * 16}, "DATABASE_URL"),
    ]:
        ended = subprocess.run(
            [os.environ["PROGRAM"]], env={**others, **settings}, capture_output=True, text=True, timeout=60
        )
        assert ended.returncode == 2 and named in ended.stderr, ended


def main():
    a_bad_setting_stops_the_start()
    with running_server():
        probe, operator = add_account("probe").token, add_account("operator").token
        for check in [
            racing_probes,
            racing_ties,
            largest_observations,
            large_result,
            longest_filters,
            slow_filters_hold_up_nobody_else,
            a_burst_waits_its_turn,
        ]:
            began = time.monotonic()
            check(probe, operator)
            print(f"{check.__name__}: {time.monotonic() - began:.1f} s", flush=True)

    narrow_suffixes_use_the_index(operator)
    broad_filters_read_a_page_at_a_time(operator)
    changes_are_read_a_page_at_a_time(operator)
    jit_stays_off()
    no_token_is_handed_out_unlogged(probe)


main()
