#!/usr/bin/env python3
"""A client that closes its sending side waits for memory just as any other does."""
from concurrent.futures import ThreadPoolExecutor

from harness import accepted, schema_of, server, wide_table

MEGABYTE_ROWS = schema_of(wide_table(type="pattern", pattern="?" * 1024))


def side_by_side(work, cases):
    with ThreadPoolExecutor(len(cases)) as pool:
        list(pool.map(work, cases))


def thirty_at_once():
    def read_table(_):
        client = accepted(MEGABYTE_ROWS)
        client.send("open s w\ncredit s 10\n")
        client.stop_sending()
        client.expect_rows(10)

    side_by_side(read_table, range(30))


for cores in 1, 4:
    with server(cores):
        thirty_at_once()
