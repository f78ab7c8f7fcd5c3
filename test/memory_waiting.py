#!/usr/bin/env python3
"""Large rows and schemas wait in line for memory, even if their client closes its sending side."""
import threading
import time
from concurrent.futures import ThreadPoolExecutor

from harness import (CROWD_SIZE, MAX_CONNECTIONS, SHOP, WIDEST, Client, accepted, crowd,
                     heavy_schema, schema_of, side_by_side, small_server, wide_table)

MEGABYTE_ROWS = schema_of(wide_table(type="pattern", pattern="?" * 1024))


def thirty_at_once():
    def read_table(_):
        client = accepted(MEGABYTE_ROWS)
        client.send("open s w\ncredit s 10\n")
        client.stop_sending()
        client.expect_rows(10)

    side_by_side(read_table, range(30))


COMMANDS = "open s w 0 2\ncredit s 2\n"


def waiters(closing_times=(None, 0, 1, 4)):
    """Each closes after so many seconds, or never.

    Those that have connected will need room for their rows, and the others for their schemas.
    """
    connected = [(accepted(schema_of(WIDEST)), at) for at in closing_times]
    return connected + [(None, at) for at in closing_times]


def expect_of_each(cases, check):
    def wait(case):
        client, closing_time = case
        start = time.monotonic()
        if client:
            client.send(COMMANDS)
        else:
            client = Client(heavy_schema(), COMMANDS)

        if closing_time is not None:
            time.sleep(closing_time)
            client.stop_sending()

        replies = []
        for line in client.lines:
            replies.append(line[:10].decode())
            if line == b"end s\n":
                break
        client.close()
        waited = time.monotonic() - start
        assert check(replies, waited), f"closing at {closing_time} gave {replies} in {waited:.0f} s"

    side_by_side(wait, cases)


def is_served(replies, _):
    return [reply[:7] for reply in replies[-3:]] == ["row s 0", "row s 1", "end s\n"]


def served_once_there_is_room():
    cases = waiters()
    with ThreadPoolExecutor() as pool:
        with crowd():
            waiting = pool.submit(expect_of_each, cases, is_served)
            time.sleep(5)
        waiting.result()


def served_though_the_line_never_empties():
    is_over = threading.Event()

    def keep_reading(client):
        client.send("open s w\ncredit s 1000000\n")
        while not is_over.is_set():
            assert client.socket.recv(1 << 20)
        client.close()

    cases = waiters(closing_times=[None, 0])
    busy = [accepted(schema_of(WIDEST | {"rows": 1_000_000})) for _ in range(12)]
    with ThreadPoolExecutor() as pool:
        reading = pool.submit(side_by_side, keep_reading, busy)
        try:
            expect_of_each(cases, is_served)
        finally:
            is_over.set()
        reading.result()


def refused_after_half_a_minute():
    cases = waiters()
    with crowd():
        expect_of_each(cases, lambda replies, took: replies[-1] == "error full" and 29 < took < 34)


def clients_that_leave_free_their_places():
    leaving = [accepted(schema_of(WIDEST)) for _ in range(4)]
    with crowd():
        for client in leaving:
            client.send(COMMANDS)
            client.close()

        # Only the crowd is left, so there's room for a newcomer in every other place.
        time.sleep(2)
        for newcomer in [accepted(SHOP) for _ in range(MAX_CONNECTIONS - CROWD_SIZE)]:
            newcomer.close()


with small_server():
    served_once_there_is_room()
for cores in 1, 4:
    with small_server(cores):
        thirty_at_once()
        served_though_the_line_never_empties()
with small_server():
    refused_after_half_a_minute()
with small_server():
    clients_that_leave_free_their_places()
