#!/usr/bin/env python3
"""However a connection closes, the server sees its output delivered, and frees its place.

Linux drops what a closed socket still holds after some minutes. Instead of waiting for that, as
slow/long_pause.py does, this asks Linux whether any closed socket holds something. For a client
that closes while it waits for memory, see memory_waiting.py.
"""
import os
import pathlib
import random
import time

from harness import MAX_CONNECTIONS, PORT, SHOP, Client, small_server

SOCKETS = pathlib.Path("/proc/net/tcp")

# What a client sends last, whether it then closes its sending side, and the error that it's owed.
ENDINGS = [
    ("", True, None),
    ("credit s", True, None),
    *(("nonsense\n", closes, b"error bad_command ") for closes in (False, True)),
    *(("x" * 300, closes, b"error too_long ") for closes in (False, True)),
]


def abandoned_bytes():
    total = 0
    for line in SOCKETS.read_text().splitlines()[1:]:
        _, address, _, _, queues, _, _, _, _, inode, *_ = line.split()
        if address.endswith(f":{PORT:04X}") and inode == "0":
            total += int(queues.split(":")[0], 16)
    return total


def granting(count):
    return Client(SHOP, f"open s customers 0 {count}\ncredit s {count}\n")


def nothing_is_abandoned():
    # These range from rows that all reach the client unread, to more than both systems can hold.
    draw = random.Random(1)
    cases = [(draw.randrange(size, 2 * size), ending)
             for size in (1, 200, 400, 800, 1200, 1600, 3200, 30_000) for ending in ENDINGS]
    clients = [granting(count) for count, _ in cases]
    time.sleep(1)
    for client, (_, (text, closes, _)) in zip(clients, cases):
        client.send(text)
        if closes:
            client.stop_sending()

    time.sleep(10)  # The listener's own wait before it closes a socket is 8 s at most.
    assert abandoned_bytes() == 0, f"{abandoned_bytes()} bytes were left in closed sockets"

    for client, (count, (_, _, error)) in zip(clients, cases):
        client.socket.settimeout(5)
        client.expect("ready\n")
        if error:  # It drops any credit that's unspent.
            assert client.lines.readlines()[-1].startswith(error)
        else:
            client.expect_rows(count)
            client.expect_clean_end()


def read_to_the_end(client):
    client.socket.settimeout(5)
    client.expect_rows(2000)
    client.expect_clean_end()


def places_are_freed():
    """Each round fills the server, so it needs all the places of the one before."""
    for leave in Client.close, read_to_the_end, Client.close:
        clients = [granting(2000) for _ in range(MAX_CONNECTIONS)]
        for client in clients:
            client.stop_sending()
            client.expect("ready\n")

        time.sleep(2)
        for client in clients:
            leave(client)
        time.sleep(3)


def quick_clients_leave_no_crowd():
    for _ in range(300):
        client = granting(2000)
        client.stop_sending()
        time.sleep(0.005)
        assert client.lines.read().endswith(b"end s\n")
        client.close()

    # The last few may not have been seen out yet.
    for client in [granting(1) for _ in range(MAX_CONNECTIONS - 4)]:
        client.expect("ready\n")


def commands_after_a_bad_one_do_not_block():
    client = granting(1500)
    time.sleep(1)
    client.send("nonsense\n" + "credit s 1\n" * 2_000_000)
    assert client.lines.readlines()[-1].startswith(b"error bad_command ")
    client.close()


def shutdown_loses_nothing(process):
    client = granting(2000)
    client.stop_sending()
    time.sleep(2)
    process.terminate()
    process.wait(2)
    client.expect("ready\n")
    read_to_the_end(client)


if SOCKETS.exists():
    with small_server():
        nothing_is_abandoned()
    with small_server() as process:
        places_are_freed()
        quick_clients_leave_no_crowd()
        commands_after_a_bad_one_do_not_block()
        shutdown_loses_nothing(process)
else:
    pathlib.Path(os.environ["SKIP_FILE"]).write_text("it needs Linux's list of sockets")
