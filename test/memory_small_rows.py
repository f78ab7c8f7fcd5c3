#!/usr/bin/env python3
"""When memory is short, a client that's being sent small rows is served as usual."""
import time

from harness import (SERIAL, WIDEST, Client, accepted, crowd, numbered, schema_of, small_server,
                     table, wide_table)

NOTE = {"name": "note", "type": "choice", "values": ["x" * 1024]}


def small_rows_can_wait():
    flags = accepted(schema_of(table("t", 10_000, numbered(400, type="boolean") + [NOTE])))
    serials = accepted(schema_of(
        table("t", 1_000_000, [SERIAL]),
        table("flags", 10, numbered(1000, type="boolean")),
        table("notes", 10, [NOTE]),
    ))
    beside_wide = accepted(schema_of(table("t", 100_000, [SERIAL]), WIDEST))

    with crowd():
        flags.send("open s t\ncredit s 10000\n")
        serials.send("open s t\ncredit s 1000000\n")
        beside_wide.send("open w w\nopen s t\ncredit s 100000\n")

        # Its rows have 330 KB, and its commands arrive with a schema that needs memory set aside.
        nearly_large = schema_of(wide_table(320, type="pattern", pattern="?" * 1024),
                                 table("flags", 10, numbered(1000, type="boolean")))
        eager = Client(nearly_large, "open s w\ncredit s 10\n", receive_buffer=4096)

        time.sleep(15)
        flags.expect_rows(10_000)
        serials.expect_rows(1_000_000)
        beside_wide.expect("opened w")
        beside_wide.expect_rows(100_000)
        eager.expect("ready\n")
        eager.expect_rows(10)


def large_rows_without_credit_hold_up_nothing():
    histories = [
        ("", []),
        ("open w w\n", ["opened w"]),
        ("open w w\ncredit w 0\n", ["opened w"]),
        ("open w w\ncredit w 1\n", ["opened w", "row w 0 "]),
        ("open w w 10\ncredit w 1\n", ["opened w", "end w"]),
        ("open w w\ncredit w 1\nclose w\n", ["opened w", "closed w"]),
    ]
    clients = [accepted(schema_of(table("t", 1000, [SERIAL]), WIDEST)) for _ in histories]
    for client, (commands, replies) in zip(clients, histories):
        client.send(commands)
        client.expect(*replies)

    with crowd():
        for client in clients:
            client.socket.settimeout(5)
            client.send("open s t\ncredit s 1000\n")
            client.expect_rows(1000)


with small_server():
    large_rows_without_credit_hold_up_nothing()
with small_server():
    small_rows_can_wait()
