#!/usr/bin/env python3
"""When memory runs out, each client gets all that it asked for, or is told that the server is full."""
import time

from harness import (MAX_CONNECTIONS, SERIAL, WIDEST, Client, accepted, heavy_schema, schema_of,
                     side_by_side, small_server, table)

FULL = "error full the server has no room for this connection\n"
MODEST = schema_of(table("t", 1_000_000, [SERIAL]))


def is_served(client, wanted, commands=""):
    """Returns whether `wanted` arrives. Otherwise the client has to be told that there's no room."""
    if commands:
        client.send(commands)
    return client.skip_to(wanted, FULL, seconds=120) == wanted


def too_many_connections():
    clients = [accepted(MODEST) for _ in range(MAX_CONNECTIONS)]
    assert not is_served(Client(MODEST), "ready\n"), "one client too many was let in"

    # Each is seen out, so that its place is free again.
    for client in clients:
        client.stop_sending()
        client.expect_clean_end()
        client.close()


def use_up_memory():
    """Returns clients that want far more memory than there is. Some of them hold what there is."""
    clients = side_by_side(Client, [heavy_schema()] * 20)
    served = side_by_side(lambda client: is_served(client, "ready\n"), clients)
    assert any(served), "no large schema was accepted"
    assert not all(served), "memory didn't run out"
    return clients


def with_open_stream(schema):
    [only] = schema["tables"]
    client = Client(schema, f"open s {only['name']}\n")
    assert is_served(client, f"opened s {only['rows']}\n"), "it's full too soon"
    return client


def expect_whole_table(client):
    assert is_served(client, "end s\n", "credit s 1000000\n"), "a modest client was refused"


def needs_in_a_shortage():
    """Tries each way for a connection to need more memory, while others have used it up."""
    wide, chatty, modest = map(with_open_stream, [schema_of(WIDEST), MODEST, MODEST])

    # While its rows are unread, the server takes in commands whose replies come to 7 MB.
    chatty.send("credit s 1000000\n")
    time.sleep(1)
    chatty.send("close a\n" * 375_000)

    def ask_for_more():
        time.sleep(5)

        # Those that need little are still served, whether or not they were there first.
        expect_whole_table(modest)
        expect_whole_table(with_open_stream(MODEST))

        # Either answer will do for these, but they can't be cut off with no reason.
        side_by_side(lambda case: is_served(*case), [
            (chatty, "closed s\n", "close s\n"),
            (wide, "end w\n", "open w w 0 3\ncredit w 3\n"),
        ])

    greedy, _ = side_by_side(lambda work: work(), [use_up_memory, ask_for_more])
    for client in greedy:
        client.close()


with small_server():
    too_many_connections()
    needs_in_a_shortage()
