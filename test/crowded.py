#!/usr/bin/env python3
"""When memory is short, a client that's being sent small rows is served as usual."""
import time

from harness import SERIAL, Client, accepted, crowd, numbered, schema_of, server, table, wide_table

NOTE = {"name": "note", "type": "choice", "values": ["x" * 1024]}


def small_rows_can_wait():
    flags = accepted(schema_of(table("t", 10_000, numbered(400, type="boolean") + [NOTE])))
    serials = accepted(schema_of(
        table("t", 1_000_000, [SERIAL]),
        table("flags", 10, numbered(1000, type="boolean")),
        table("notes", 10, [NOTE]),
    ))

    with crowd():
        flags.send("open s t\ncredit s 10000\n")
        serials.send("open s t\ncredit s 1000000\n")

        # Its rows have 330 KB, and its commands arrive with a schema that needs memory set aside.
        nearly_large = schema_of(wide_table(320, type="pattern", pattern="?" * 1024),
                                 table("flags", 10, numbered(1000, type="boolean")))
        eager = Client(nearly_large, "open s w\ncredit s 10\n", receive_buffer=4096)

        time.sleep(15)
        flags.expect_rows(10_000)
        serials.expect_rows(1_000_000)
        eager.expect("ready\n")
        eager.expect_rows(10)


with server():
    small_rows_can_wait()
