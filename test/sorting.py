#!/usr/bin/env python3
"""Drives the built server's sorted pages while posts are under way, and at a large size."""
import random
from concurrent.futures import ThreadPoolExecutor

from harness import (
    add_account, add_large_result, call, download, locked, observation, pages, psql, running_server,
    save_filter, wait_for_connections, zones_read_so_far,
)

ZONES = 50_000


def post(probe, zone, second, label):
    """With no DS records, a zone is bogus if its parent is, and otherwise insecure."""
    call(probe, "POST", "/observations", observation(zone, [], [], second, label), status=201)


def sorted_pages(operator, path, sort, limit):
    return (page["items"] for page in pages(operator, f"{path}/results?sort={sort}&limit={limit}"))


def in_order(results, sort):
    """Tree order is alphabetical for the names in this script."""
    by_name = sorted(results, key=lambda result: result["zone"])
    return sorted(by_name, key=lambda result: result["label_since"], reverse=sort == "-label_since")


def a_post_that_spans_the_first_page(probe, operator):
    """It begins before another that the first page sees, and ends after that page."""
    for second, name in enumerate("abc"):
        post(probe, f"{name}.held.test", second, "insecure")
    listing = sorted_pages(operator, save_filter(operator, "suffix = 'held.test'"), "label_since", 1)
    with ThreadPoolExecutor(1) as pool:
        with locked("select from delegation where zone = 'a.held.test' for update"):
            held = pool.submit(post, probe, "a.held.test", 30, "bogus")
            wait_for_connections("wait_event_type = 'Lock' and backend_xid is not null", lambda n: n == 1)
            post(probe, "b.held.test", 20, "bogus")
            first = next(listing)
        held.result()

    listed = first + [result for page in listing for result in page]
    assert [result["zone"][0] for result in listed] == ["a", "c", "b"], listed


def sorted_pages_take_turns(probe, operator):
    """These are held up by a lock. Of 16 connections, one operator gets two."""
    busy = add_account("operator").token
    path, other = save_filter(busy, "true"), save_filter(operator, "true")
    with ThreadPoolExecutor(20) as pool:
        with locked("lock table label_since_move"):
            asked = [pool.submit(call, busy, "GET", f"{path}/results?sort=label_since") for _ in range(20)]
            wait_for_connections("wait_event_type = 'Lock'", lambda n: n >= 2)
            post(probe, "new.test", 0, "insecure")
            call(operator, "GET", f"{other}/results")
            wait_for_connections("wait_event_type = 'Lock'", lambda n: n == 2)
        assert all(one.result()["items"] for one in asked)


def racing_moves(probe, operator):
    rng, path = random.Random(1), save_filter(operator, "suffix = 'race.test'")
    zones = [f"z{n:03}.race.test" for n in range(200)]
    for zone in zones:
        post(probe, zone, rng.randrange(10), "insecure")

    def read_until(is_done, sort):
        while True:
            listed = list(sorted_pages(operator, path, sort, 25))
            assert listed[0] == in_order(listed[0], sort)
            assert sorted(result["zone"] for page in listed for result in page) == zones
            if is_done():
                return

    sorts = ["label_since", "-label_since"]
    with ThreadPoolExecutor(16) as probes, ThreadPoolExecutor(2) as readers:
        posts = [(rng.choice(zones), rng.randrange(60), rng.choice(["insecure", "bogus"])) for _ in range(2000)]
        posting = [probes.submit(post, probe, *one) for one in posts]
        reading = [readers.submit(read_until, posting[-1].done, sort) for sort in sorts]
        for task in posting + reading:
            task.result()

    results = call(operator, "GET", f"{path}/results")["items"]
    for sort in sorts:
        expected = in_order(results, sort)
        assert [result for page in sorted_pages(operator, path, sort, 25) for result in page] == expected
        assert download(operator, path, query=f"sort={sort}") == [(r["zone"], r["label"]) for r in expected]


def every_zone_of_a_large_result_moves(operator):
    """Postgres expects one match and hardly any moves. Going through the moves for each would time out."""
    add_large_result(ZONES, "insecure", hours=97)
    psql("alter table label_since_move set (autovacuum_enabled = off); analyze delegation, label_since_move")

    path = save_filter(operator, "suffix = 'large.test'" + " and label <= parent_status" * 12)
    for sort, hours in [("label_since", range(97)), ("-label_since", reversed(range(97)))]:
        expected = [zone for hour in hours for zone in sorted(f"z{n}.large.test" for n in range(hour or 97, ZONES + 1, 97))]
        assert [zone for zone, _ in download(operator, path, query=f"sort={sort}")] == expected

    listing = sorted_pages(operator, path, "-label_since", 1000)
    listed = next(listing)
    psql("update delegation set label_since = '2019-01-01' where zone like '%.large.test'")
    listed += next(listing) + next(listing)
    assert [result["zone"] for result in listed] == expected[:3000]


def a_narrow_suffix_is_sorted_alone(operator):
    before, rounds = zones_read_so_far(), 8
    with running_server(SQL_POOL="1"):
        path = save_filter(operator, "suffix = 'held.test'")
        for _ in range(rounds):
            assert [len(page) for page in sorted_pages(operator, path, "label_since", 2)] == [2, 1]
            assert len(download(operator, path, query="sort=-label_since")) == 3

    per_request = (zones_read_so_far() - before) / (3 * rounds)
    assert 3 <= per_request <= 23, per_request


def main():
    with running_server():
        probe, operator = add_account("probe").token, add_account("operator").token
        a_post_that_spans_the_first_page(probe, operator)
        sorted_pages_take_turns(probe, operator)
        racing_moves(probe, operator)
        every_zone_of_a_large_result_moves(operator)
    a_narrow_suffix_is_sorted_alone(operator)


main()
