#!/usr/bin/env python3
"""A client closes its sending side, and reads its rows eight minutes later.

After `stet build`, run: PROGRAM=tmp/main PORT=7070 slow/long_pause.py
"""
import pathlib
import sys
import time

sys.path.append(str(pathlib.Path(__file__).parent / "../test"))
from harness import SHOP, Client, small_server

with small_server():
    client = Client(SHOP, "open s customers 0 2000\ncredit s 2000\n")
    client.stop_sending()
    time.sleep(8 * 60)
    client.expect("ready\n")
    client.expect_rows(2000)
    client.expect_clean_end()
