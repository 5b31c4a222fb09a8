#!/usr/bin/env python3
"""Drives two built servers on one database, with writes that span the end of their own token."""
import collections
import http.client
import json
import secrets
import select
import threading
import time
from concurrent.futures import ThreadPoolExecutor

from harness import (
    ADMIN, PORT, add_account, begin, call, encode, locked, observation, psql, running_server,
    save_filter, send, wait_for_connections, wait_for_statistics,
)

OTHER_PORT = PORT + 1
TOLD = {"DELETE": 204, "POST": 201}
Write = collections.namedtuple("Write", "by method path body status")


def finish(connection):
    """Returns the status, and the token if one was issued."""
    reply = connection.getresponse()
    content = reply.read()
    connection.close()
    return reply.status, json.loads(content or "{}").get("token")


def one_of_each_write():
    """Each is by a new account."""
    new_filter = {"name": "new", "filter": "false"}
    replacer, deleter = add_account("operator"), add_account("operator")
    return [
        Write(add_account("admin"), "POST", "/accounts", {"name": "bo", "role": "admin"}, 201),
        Write(add_account("admin"), "POST", add_account("operator").token_path, {}, 201),
        Write(add_account("admin"), "DELETE", add_account("operator").token_path, {}, 204),
        Write(add_account("probe"), "POST", "/observations", observation("a.test", [], []), 201),
        Write(add_account("operator"), "POST", "/filters", new_filter, 201),
        Write(replacer, "PUT", save_filter(replacer.token, "true"), new_filter, 200),
        Write(deleter, "DELETE", save_filter(deleter.token, "true"), {}, 204),
    ]


def stored():
    tables = ["account", "observation", "saved_filter"]
    return psql(" union all ".join(f"select md5(array_agg(t order by id)::text) from {name} t" for name in tables))


def hold(write):
    """Sends all but the body's last byte, which is a brace."""
    body, connection = encode(write.body).encode(), http.client.HTTPConnection("127.0.0.1", PORT, timeout=60)
    headers = {"authorization": f"Bearer {write.by.token}", "content-type": "application/json"}
    connection.request(write.method, write.path, body[:-1], {**headers, "content-length": len(body)})
    return connection


def held_writes_are_refused():
    for port in [PORT, OTHER_PORT]:
        for method in TOLD:
            writes = one_of_each_write()
            held = [hold(write) for write in writes]
            time.sleep(0.1)  # The server signs them in.
            for write in writes:
                assert finish(begin(ADMIN, method, write.by.token_path, port=port))[0] == TOLD[method]
            when_told = stored()

            time.sleep(1)
            for connection in held:
                connection.send(b"}")
            statuses = [finish(connection)[0] for connection in held]
            assert statuses == [401] * len(writes), (port, method, statuses)
            assert stored() == when_told


def the_admin_is_told_only_after_a_write_under_way():
    """Each write is stopped partway by a lock. Adding an account needs no row or table that the
    revocation doesn't, so that one is left out."""
    for method in TOLD:
        for write in one_of_each_write()[1:]:
            in_the_way = "lock table observation, saved_filter"
            if write.path.endswith("/token"):
                in_the_way = f"select from account where id = {write.path.split('/')[2]} for update"
            with locked(in_the_way):
                writing = begin(write.by.token, write.method, write.path, write.body)
                wait_for_connections("wait_event_type = 'Lock'", lambda n: n == 1)
                ending = begin(ADMIN, method, write.by.token_path, port=OTHER_PORT)
                is_told_first = select.select([ending.sock], [], [], 0.2)[0]

            assert finish(ending)[0] == TOLD[method]
            status = finish(writing)[0]
            assert status == 401 or (status == write.status and not is_told_first), (write[1:], status)


def a_write_that_begins_during_the_revocation_is_refused():
    """It signs in, and takes its snapshot, while the revocation is stopped partway by a lock."""
    for method in TOLD:
        for write in one_of_each_write():
            with locked(f"select from account where id = {write.by.id} for key share"):
                ending = begin(ADMIN, method, write.by.token_path, port=OTHER_PORT)
                wait_for_connections("wait_event_type = 'Lock'", lambda n: n == 1)
                writing = begin(write.by.token, write.method, write.path, write.body)
                wait_for_connections("wait_event_type = 'Lock'", lambda n: n == 2)

            assert [finish(ending)[0], finish(writing)[0]] == [TOLD[method], 401], write[1:]


def a_token_that_renews_itself_loses_every_race():
    path = add_account("admin").token_path
    for attempt in range(200):
        old = call(ADMIN, "POST", path, status=201)["token"]
        revoking = begin(ADMIN, "DELETE", path, port=[PORT, OTHER_PORT][attempt % 2])
        status, new = finish(begin(old, "POST", path))
        assert finish(revoking)[0] == 204 and status in [201, 401], status
        for token in filter(None, [old, new]):
            send(token, "GET", "/accounts", status=401)

    old = call(ADMIN, "POST", path, status=201)["token"]
    send(call(old, "POST", path, status=201)["token"], "GET", "/accounts")
    send(old, "GET", "/accounts", status=401)


def a_later_write_waits_behind_the_revocation():
    """If it could pass, writes that always overlapped would put the revocation off for good."""
    probe = add_account("probe")
    post = lambda zone: begin(probe.token, "POST", "/observations", observation(zone, [], []))
    assert finish(post("slow.test"))[0] == 201
    with locked("select from delegation where zone = 'slow.test' for update"):
        earlier = post("slow.test")
        wait_for_connections("wait_event_type = 'Lock'", lambda n: n == 1)
        revoking = begin(ADMIN, "DELETE", probe.token_path, port=OTHER_PORT)
        wait_for_connections("wait_event_type = 'Lock'", lambda n: n == 2)
        later = post("later.test")
        wait_for_connections("wait_event_type = 'Lock'", lambda n: n == 3)

    assert [finish(one)[0] for one in [earlier, revoking, later]] == [201, 204, 401]


def of_two_admins_who_revoke_each_other_one_is_left():
    for _ in range(50):
        one, other = add_account("admin"), add_account("admin")
        asked = [begin(one.token, "DELETE", other.token_path), begin(other.token, "DELETE", one.token_path)]
        statuses = [finish(connection)[0] for connection in asked]
        left = [finish(begin(admin.token, "GET", "/accounts"))[0] for admin in [one, other]]
        assert (statuses, left) in [([204, 401], [200, 401]), ([401, 204], [401, 200])], (statuses, left)


def a_busy_token_cannot_put_off_its_revocation():
    """Its writes always overlap, so there's no gap in which a revocation could slip through."""
    for role, method, path, body in [
        ("probe", "POST", "/observations", lambda: observation(f"{secrets.token_hex(8)}.test", [], [])),
        ("operator", "DELETE", "/filters/0", lambda: None),
        ("admin", "POST", "/accounts", lambda: {"name": "bo", "role": "probe"}),
    ]:
        account, done = add_account(role), threading.Event()

        def keep_writing():
            while not done.is_set():
                finish(begin(account.token, method, path, body()))

        with ThreadPoolExecutor(32) as pool:
            writers = [pool.submit(keep_writing) for _ in range(32)]
            try:
                time.sleep(0.5)
                assert finish(begin(ADMIN, "DELETE", account.token_path, port=OTHER_PORT))[0] == 204
                when_told = stored()
            finally:
                done.set()

        for writer in writers:
            writer.result()
        assert stored() == when_told, role


def main():
    with running_server(), running_server(PORT=str(OTHER_PORT)):
        for check in [
            held_writes_are_refused,
            the_admin_is_told_only_after_a_write_under_way,
            a_write_that_begins_during_the_revocation_is_refused,
            a_token_that_renews_itself_loses_every_race,
            a_later_write_waits_behind_the_revocation,
            of_two_admins_who_revoke_each_other_one_is_left,
            a_busy_token_cannot_put_off_its_revocation,
        ]:
            began = time.monotonic()
            check()
            print(f"{check.__name__}: {time.monotonic() - began:.1f} s", flush=True)

    wait_for_statistics()
    assert psql("select deadlocks from pg_stat_database where datname = current_database()") == "0\n"


main()
