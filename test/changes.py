#!/usr/bin/env python3
"""Drives the built server's changes, on a database of their own that starts out tiny."""
import datetime
import itertools
import random
from concurrent.futures import ThreadPoolExecutor

from harness import (
    add_account, call, download, ds_for, first_pages, new_key, observation, pages, psql,
    rows_read_so_far, running_server, save_filter, send,
)

TABLES = ["observation", "label_change", "delegation"]
HISTORY = 20_000


def at_hour(zone, hour, label):
    """An observation whose label is its parent's, unless that's secure."""
    key = new_key(b"key")
    observed_at = datetime.datetime(2020, 1, 1) + datetime.timedelta(hours=hour)
    seen = observation(zone, [ds_for(zone, key, 2)], [key], parent=label)
    return {**seen, "observed_at": f"{observed_at.isoformat()}Z"}


def add_long_histories():
    """Each of these zones has one secure observation at hour 0, and gets the rest of its history."""
    psql(f"""
        with added as (
          insert into observation
            (probe_id, zone, observed_at, registrar, parent_status, ds, keys, label, reason, explanation)
          select probe_id, zone, observed_at + interval '1 hour' * case when zone like 'stuck%' then 1 else n end,
            registrar, parent_status, ds, keys,
            case when zone like 'flapping%' and n % 2 = 1 then 'bogus' else label end, reason, explanation
          from generate_series(1, {HISTORY - 1}) n, observation where zone like '%.long.test'
          order by n
          returning *
        ), flaps as (
          insert into label_change
          select 'test.long.' || split_part(zone, '.', 1) || '.', zone, label, reason, explanation, registrar,
            parent_status, observed_at, id, observed_at, case label when 'bogus' then 'secure' else 'bogus' end,
            lead(observed_at) over (partition by zone order by observed_at)
          from added where zone like 'flapping%' order by observed_at
        ), ended as (
          update label_change set until = observed_at + interval '1 hour' where zone like 'flapping%')
        update delegation d set observed_at = o.observed_at, observation_id = o.id, label = o.label,
          label_since = case o.label when 'bogus' then o.observed_at else d.label_since end,
          previous_label = case o.label when 'bogus' then 'secure' end
        from (select distinct on (zone) * from added order by zone, id desc) o where o.zone = d.zone""")


def long_histories_slow_nothing(probe, operator):
    """This counts the rows that are read, which is steadier than a time."""
    zones = [f"{name}.long.test" for name in ["steady", "stuck", "flapping1", "flapping2"]]

    def post(zone, hour, label):
        send(probe, "POST", "/observations", at_hour(zone, hour, label), status=201)

    def post_on_time_late_and_tied(rounds):
        posts = [
            (zone, hour, label)
            for n in rounds
            for zone in zones + ["short.test"]
            for hour, label in [(HISTORY + n, "secure"), (0.5 + n / 100, "bogus"), (1, "secure")]
        ]
        for one in posts:
            post(*one)
        return len(posts)

    def expect_few_rows(before, requests):
        each = (rows_read_so_far(TABLES) - before) / requests
        assert 1 <= each <= 30, each

    # Postgres's statistics are taken while the tables are tiny, and stay so as they grow.
    with running_server(SQL_POOL="1"):
        for zone in zones:
            post(zone, 0, "secure")
        psql(f"analyze {','.join(TABLES)}")
        for hour in range(10, 0, -1):
            post("short.test", hour, ["secure", "bogus"][hour % 2])
        add_long_histories()
        before = rows_read_so_far(TABLES, still_open=1)
        posts = post_on_time_late_and_tied(range(4))
    expect_few_rows(before, posts)

    # Now Postgres knows that a few zones have nearly all of the rows.
    psql(f"analyze {','.join(TABLES)}")
    before = rows_read_so_far(TABLES)
    with running_server(SQL_POOL="1"):
        posts = post_on_time_late_and_tied(range(4, 8))
    expect_few_rows(before, posts)

    before = rows_read_so_far(TABLES)
    with running_server(SQL_POOL="1"):
        for text in ["zone = 'steady.long.test'", "suffix = 'steady.long.test'"]:
            path = save_filter(operator, text)
            for _ in range(8):
                listed = call(operator, "GET", f"{path}/changes")["items"]
                assert [change["label"] for change in listed] == ["secure", "bogus", "secure"]
                assert len(download(operator, path, "changes")) == 3
                [result] = call(operator, "GET", f"{path}/results")["items"]
                assert result["label_since"] == listed[2]["observed_at"]
    expect_few_rows(before, 2 * 8 * 3)

    # Nearly all of the stuck zone's observations are tied, so its pages begin partway through those.
    for zone in ["steady.long.test", "stuck.long.test"]:
        before = rows_read_so_far(TABLES)
        with running_server(SQL_POOL="1"):
            first_pages(operator, f"/observations?zone={zone}", 8)
        expect_few_rows(before, 8)


def all_changes(operator, path, limit):
    return [change for page in pages(operator, f"{path}/changes?limit={limit}") for change in page["items"]]


def expected_changes(replies):
    worse_later = lambda reply: (["secure", "insecure", "bogus"].index(reply["label"]), reply["id"])
    counted = {(reply["zone"], reply["observed_at"]): reply for reply in sorted(replies, key=worse_later)}
    changes = []
    for zone, history in itertools.groupby(sorted(counted.items()), lambda item: item[0][0]):
        firsts = [next(spell) for _, spell in itertools.groupby((r for _, r in history), lambda r: r["label"])]
        for before, first, after in zip([{}] + firsts, firsts, firsts[1:] + [{}]):
            copied = ["zone", "label", "reason", "explanation", "registrar", "parent_status", "observed_at"]
            changes.append({
                **{field: first[field] for field in copied},
                "observation_id": first["id"],
                "label_since": first["observed_at"],
                "previous_label": before.get("label"),
                "until": after.get("observed_at"),
            })
    return sorted(changes, key=lambda change: (change["observed_at"], change["zone"]))


def racing_late_posts(probe, operator):
    """A zone's observations are next to each other, so they race. An operator reads pages meanwhile."""
    rng, path = random.Random(1), save_filter(operator, "suffix = 'race.test'")
    post = lambda seen: call(probe, "POST", "/observations", seen, status=201)
    replies = [post(at_hour("quiet.race.test", hour, ["secure", "bogus"][hour % 2])) for hour in range(24)]
    untouched = expected_changes(replies)
    posts = [
        at_hour(f"z{zone:02}.race.test", rng.randrange(24), rng.choice(["secure", "secure", "insecure", "bogus"]))
        for zone in range(40)
        for _ in range(40)
    ]
    with ThreadPoolExecutor(24) as pool:
        posting = [pool.submit(post, seen) for seen in posts]
        while not posting[-1].done():
            listed = all_changes(operator, path, 20)
            assert len({(change["zone"], change["observed_at"]) for change in listed}) == len(listed)
            assert [change for change in listed if change["zone"] == "quiet.race.test"] == untouched

    expected = expected_changes(replies + [one.result() for one in posting])
    assert all_changes(operator, path, 100) == expected
    since = lambda row: (row["zone"], row["label"], row["label_since"], row["previous_label"])
    results = call(operator, "GET", f"{path}/results")["items"]
    assert [since(result) for result in results] == sorted(since(c) for c in expected if c["until"] is None)


def main():
    with running_server():
        probe, operator = add_account("probe").token, add_account("operator").token

    # Postgres would otherwise mend a bad plan, at a time of its own choosing.
    psql(";".join(f"alter table {table} set (autovacuum_enabled = off)" for table in TABLES))
    long_histories_slow_nothing(probe, operator)
    with running_server():
        racing_late_posts(probe, operator)


main()
