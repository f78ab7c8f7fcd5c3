#!/usr/bin/env python3
"""Fills a real database from the built server, and lets SQLite judge the keys and references.

It uses the example shop at a tenth of its size, and the example school. Each table is read as two
streams, the second of which starts in the middle, all on one connection beside a stream that never
gets credit.
"""
import json
import socket
import sqlite3

from harness import Client, example, server

WINDOW = 1000

TABLES = """
create table customers (id integer primary key, name not null, email not null unique, born,
                        subscribed not null);
create table products (sku text primary key, price text not null, unique (sku, price));
create table orders (id text primary key, customer_id integer not null references customers,
                     placed not null, status not null);
create table order_lines (id integer primary key, order_id text not null references orders,
                          sku text not null, price text not null, quantity check (quantity between 1 and 5),
                          foreign key (sku, price) references products (sku, price));

create table students (id integer primary key, name not null);
create table courses (code text primary key);
create table enrolments (student_id integer not null references students,
                         course text not null references courses, primary key (student_id, course));
create table lessons (course text not null references courses, lesson_no check (lesson_no between 1 and 13),
                      day not null, hour check (hour between 9 and 16),
                      primary key (course, lesson_no), unique (course, day, hour));
create table marks (student_id integer not null, course text not null, score not null,
                    foreign key (student_id, course) references enrolments);
"""


def load(database, schema):
    client = Client(schema, f"open stalled {schema['tables'][0]['name']}\n")
    client.socket.setsockopt(socket.IPPROTO_TCP, socket.TCP_NODELAY, 1)
    table_of, next_row, credit = {}, {}, {}
    for table in schema["tables"]:
        middle = table["rows"] // 3
        for first, count in (0, middle), (middle, table["rows"] - middle):
            stream = f"{table['name']}-{first}"
            table_of[stream], next_row[stream], credit[stream] = table["name"], first, WINDOW
            client.send(f"open {stream} {table['name']} {first} {count}\n")
            client.send(f"credit {stream} {WINDOW}\n")

    while table_of:
        match client.lines.readline().decode().rstrip("\n").split(" ", 3):
            case ["row", stream, number, text]:
                assert int(number) == next_row[stream]
                next_row[stream] += 1
                cells = list(json.loads(text).values())
                holes = ",".join("?" * len(cells))
                database.execute(f"insert into {table_of[stream]} values ({holes})", cells)
                credit[stream] -= 1
                if credit[stream] == 0:
                    credit[stream] = WINDOW
                    client.send(f"credit {stream} {WINDOW}\n")
            case ["end", stream]:
                del table_of[stream]
            case ["ready"] | ["opened", _, _]:
                pass
            case other:
                raise AssertionError(other)


def main():
    shop, school = example("shop"), example("school")
    for table in shop["tables"]:
        table["rows"] //= 10

    database = sqlite3.connect(":memory:")
    database.executescript(TABLES)
    with server():
        load(database, shop)
        load(database, school)

    def count(rows):
        return database.execute(f"select count(*) from {rows}").fetchone()[0]

    for table in shop["tables"] + school["tables"]:
        assert count(table["name"]) == table["rows"]
    assert count("pragma_foreign_key_check") == 0
    assert count("orders where id not in (select order_id from order_lines)") == 0


main()
