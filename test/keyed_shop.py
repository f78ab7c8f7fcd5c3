#!/usr/bin/env python3
"""Gives the example shop's order lines two keys, and checks all five million of them.

The shop is read with and without the keys, side by side, on two connections.
"""
import collections
import json
import re

from harness import Client, example, server

LINE = re.compile(rb'(.*"order_id":"(.*?)"),"sku":"(.*?)","price":"(.*?)","quantity":(\d)(?:,"line_no":(\d))?}')


def rows(schema, table):
    client = Client(schema, f"open s {table}\ncredit s 5000000\n")
    client.expect("ready\n", "opened")
    while (line := next(client.lines)) != b"end s\n":
        yield line
    client.close()


def check():
    plain, keyed = example("shop"), example("shop")
    keyed["tables"][3]["columns"].append({"name": "line_no", "type": "ordinal", "via": "order_id"})
    keyed["tables"][3]["unique_together"] = [["order_id", "sku"], ["order_id", "line_no"]]

    def side_by_side(table):
        return zip(rows(plain, table), rows(keyed, table), strict=True)

    for table in "customers", "products", "orders":
        assert all(before == after for before, after in side_by_side(table))

    products = [json.loads(line.split(b" ", 3)[3]) for line in rows(keyed, "products")]
    position = {product["sku"].encode(): at for at, product in enumerate(products)}
    orders, distances, line_counts = set(), set(), collections.Counter()
    last_order, in_order = None, []
    for before, after in side_by_side("order_lines"):
        start, order, sku, price, quantity, line_no = LINE.match(after).groups()
        assert before.startswith(start) and before.endswith(b'"quantity":%s}\n' % quantity)
        if order != last_order:
            assert order not in orders
            orders.add(order)
            last_order, in_order = order, []

        product = position[sku]
        assert product not in in_order and price.decode() == products[product]["price"]
        in_order.append(product)
        assert int(line_no) == len(in_order)
        line_counts[product] += 1
        if len(in_order) == 2:
            distances.add(abs(in_order[1] - in_order[0]))

    assert sum(line_counts.values()) == 5_000_000
    assert all(800 <= line_counts[product] <= 1200 for product in range(5000))
    assert len(distances) > 1000


with server():
    check()
