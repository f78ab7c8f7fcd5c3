#!/usr/bin/env python3
"""Tries many clients and the largest inputs, under the server's real limits on memory and time."""
import time

from harness import (SERIAL, WIDEST, accepted, compact, numbered, schema_of, server, side_by_side,
                     table)

MAX_SCHEMA_SIZE = 256 << 10
MOST_ROWS = 999_999_999_999_999_999
ENDLESS = schema_of(table("t", MOST_ROWS, [SERIAL]))


def expect_rows_of(schema, name, first=0, count=10):
    start = time.monotonic()
    client = accepted(schema)
    client.send(f"open s {name} {first} {count}\ncredit s {count}\n")
    client.expect_rows(count, first)
    client.close()
    assert time.monotonic() - start < 60


def filled(schema_with):
    """Returns `schema_with(count)` for the largest count that fits, as the longest line allowed."""
    one, two = (len(compact(schema_with(count))) for count in (1, 2))
    count = 1 + (MAX_SCHEMA_SIZE - one) // (two - one)
    return compact(schema_with(count)).ljust(MAX_SCHEMA_SIZE)


def many_clients():
    side_by_side(lambda i: expect_rows_of(ENDLESS, "t", i * 20_000, 20_000), range(100))


def many_busy_streams():
    client = accepted(ENDLESS)
    busy = "".join(f"open s{i} t\ncredit s{i} {MOST_ROWS}\n" for i in range(999))
    client.send(f"{busy}open last t {MOST_ROWS - 1}\ncredit last 1\n")
    client.skip_to(f'row last {MOST_ROWS - 1} {{"id":{MOST_ROWS}}}\n')
    client.expect("end last\n")
    client.close()


def commands_without_reading():
    """The server has to keep reading while it can't write, or each side would wait for the other."""
    client = accepted(ENDLESS)
    client.send("open s t\n" + "credit s 9\n" * 350_000 + "close s\n")
    client.skip_to("closed s\n")
    client.close()


def largest_schemas():
    def choices(count):
        return schema_of(table("t", 10, [{"name": "c", "type": "choice", "values": [""] * count}]))

    patterns = numbered(245, type="pattern", pattern="#x" * 512)
    expect_rows_of(filled(choices), "t")
    expect_rows_of(schema_of(table("t", 10, [SERIAL, *patterns])), "t")
    expect_rows_of(schema_of(WIDEST), "w")


def most_tables():
    to_last = {"name": "r", "type": "reference", "table": "t999", "column": "id", "unique": True}
    schema = schema_of(*(table(f"t{i}", MOST_ROWS, [SERIAL, to_last]) for i in range(1000)))
    expect_rows_of(schema, "t500", MOST_ROWS - 1, 1)


def largest_lists():
    """One table draws 999 columns together, and another has 999 references to one of them.

    Lists that hold already, short or long, fill the rest of the schema's line.
    """
    booleans = numbered(999, type="boolean")
    names = [column["name"] for column in booleans]
    references = numbered(999, type="reference", table="t", column="c998")
    for holding in ["c998", "id"], [*names, "id"]:
        schema = filled(lambda count: schema_of(
            table("t", MOST_ROWS, [*booleans, SERIAL], unique_together=[names] + [holding] * count),
            table("u", MOST_ROWS, references),
        ))
        for name in "t", "u":
            expect_rows_of(schema, name, MOST_ROWS - 10)


def most_max_lengths():
    """Each column has its own max_length, and nearly all of 4,096 names to choose from."""
    columns = [{"name": f"{i}", "type": "email", "max_length": 30 + i % 4} for i in range(1000)]
    schema = schema_of(*(table(f"t{i}", MOST_ROWS, columns) for i in range(5)))
    expect_rows_of(schema, "t4", MOST_ROWS - 10)


with server():
    # This client never reads its rows, which mustn't hold up the others or the shutdown.
    stuck = accepted(ENDLESS)
    stuck.send(f"open s t\ncredit s {MOST_ROWS}\n")

    many_clients()
    many_busy_streams()
    commands_without_reading()
    largest_schemas()
    most_tables()
    largest_lists()
    most_max_lengths()
