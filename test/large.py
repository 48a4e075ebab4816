#!/usr/bin/env python3
"""Runs the built program on far more orders than a paycheck has, and on far more paychecks than a run
has, and audits what it prints.

The number of orders or paychecks is the first argument, if there is one.
"""
import json
import os
import subprocess
import sys
import time
from collections import Counter
from datetime import date, timedelta
from decimal import Decimal

COUNT = int(sys.argv[1]) if len(sys.argv) > 1 else 2000
GROSS = 10 * COUNT + 1000


def run(tables, paycheck, *options):
    for name, value in [("tables.json", tables), ("paycheck.json", paycheck)]:
        with open(name, "w") as file:
            json.dump(value, file)
    command = [os.environ["PROGRAM"], *options, "tables.json", "paycheck.json"]
    return subprocess.run(command, check=True, stdout=subprocess.PIPE, text=True).stdout


def check(title, sharing, rank_of, dependents_of, balance_of):
    exemption = {"weekly": {"base": 1000, "per_dependent": 10}}
    rule = {"kind": "levy", "subtract": [], "protect": [{"exemption": exemption}], "fee": 1}
    tables = {"sharing": sharing, "rules": {"levy": rule}}
    orders = [
        {"id": str(i), "payee": "P", "rule": "levy", "rank": rank_of(i),
         "dependents": dependents_of(i), "balance": balance_of(i)}
        for i in range(COUNT)
    ]
    paycheck = {"pay": {"period": "weekly", "gross": GROSS, "deductions": []}, "orders": orders}

    start = time.monotonic()
    statement = json.loads(run(tables, paycheck, "--json"), parse_float=Decimal)
    print(f"{title}, {sharing}: {time.monotonic() - start:.2f} s")

    # The orders ask for more than there is, so the employee keeps just the smallest exemption.
    remittances = statement["remittances"]
    assert statement["take_home"] == 1000
    assert sum(each["amount"] + each["fee"] for each in remittances) == GROSS - 1000

    sent = {each["order_id"]: each["amount"] for each in remittances}
    explained = {
        entry["order_id"]: sum(loss["amount"] for part in entry["shortfalls"] for loss in part["losses"])
        for entry in statement["worksheet"]
    }
    for order in orders:
        assert sent.get(order["id"], 0) + explained.get(order["id"], 0) == order["balance"]
    assert run(tables, paycheck).count("Worksheet for") == len(explained)


for sharing in ["pro_rata", "equal"]:
    check("one rank", sharing, lambda i: 1, lambda i: 0, lambda i: 20 + i % 7)
    check("a rank each", sharing, lambda i: i + 1, lambda i: 0, lambda i: 20 + i % 7)
    # The narrower an order's reach, the more it asks, so under pro rata each needs its own pool.
    check("a reach each", sharing, lambda i: 1, lambda i: i, lambda i: 20 + i)


def check_close_out(title, rank_of):
    rule = {"kind": "creditor", "subtract": [], "protect": [], "fee": 1, "close_out": 5}
    tables = {"sharing": "pro_rata", "rules": {"creditor": rule}}
    orders = [
        {"id": str(i), "payee": "P", "rule": "creditor", "rank": rank_of(i),
         "balance": 48 + i % 10, "installment": 50}
        for i in range(COUNT)
    ]
    paycheck = {"pay": {"period": "weekly", "gross": 60 * COUNT, "deductions": []}, "orders": orders}

    start = time.monotonic()
    statement = json.loads(run(tables, paycheck, "--json"), parse_float=Decimal)
    print(f"{title}: {time.monotonic() - start:.2f} s")

    # There's enough for all, so each balance of up to 55.00 is finished.
    assert statement["worksheet"] == []
    assert {each["order_id"]: each["amount"] for each in statement["remittances"]} == {
        order["id"]: order["balance"] if order["balance"] <= 55 else 50 for order in orders
    }


check_close_out("closing out, one rank", lambda i: 1)
check_close_out("closing out, a rank each", lambda i: i + 1)


def check_remainders(sharing):
    exemption = {"weekly": {"base": 0, "per_dependent": 1}}
    rule = {"kind": "levy", "subtract": [], "protect": [{"exemption": exemption}], "close_out": 5}
    tables = {"sharing": sharing, "rules": {"levy": rule}}
    orders = [
        {"id": str(i), "payee": "P", "rule": "levy", "rank": 1, "dependents": i,
         "balance": 54, "installment": 50}
        for i in range(COUNT)
    ]
    paycheck = {"pay": {"period": "weekly", "gross": 51 * COUNT, "deductions": []}, "orders": orders}

    start = time.monotonic()
    statement = json.loads(run(tables, paycheck, "--json"), parse_float=Decimal)
    print(f"remainders with a reach each, {sharing}: {time.monotonic() - start:.2f} s")

    # The usual payments leave 1.00 for each remainder of 4.00.
    assert [each["amount"] for each in statement["remittances"]] == [51] * COUNT
    assert [entry["shortfalls"][0]["losses"] for entry in statement["worksheet"]] == [
        [{"cause": "remainder", "amount": 3}]
    ] * COUNT


check_remainders("pro_rata")
check_remainders("equal")


def check_run(title, weeks, each_week, order_count):
    rule = {"kind": "support", "subtract": ["tax"], "protect": [{"percent": 50}], "fee": 1}
    tables = {"sharing": "pro_rata", "rules": {"support": rule}}
    orders = [
        {"id": str(i), "payee": "P", "rule": "support", "rank": 1 + i % 3,
         "current": 60 * each_week, "balance": 1000, "installment": 10}
        for i in range(order_count)
    ]
    paychecks = [
        {"period_end": str(date(2027, 1, 8) + timedelta(weeks=week)), "period": "weekly",
         "gross": 100 * order_count + 20, "deductions": [{"kind": "tax", "amount": 20}]}
        for week in range(weeks)
        for _ in range(each_week)
    ]
    history = {"paychecks": paychecks, "orders": orders}

    start = time.monotonic()
    result = json.loads(run(tables, history, "--json"), parse_float=Decimal)
    print(f"{title}: {time.monotonic() - start:.2f} s")

    # The orders ask for more than there is, so the employee keeps just half of each paycheck.
    statements = result["statements"]
    assert [each["period_end"] for each in statements] == [each["period_end"] for each in paychecks]
    assert all(each["take_home"] == 50 * order_count for each in statements)

    paid, fees = Counter(), Counter()
    for statement in statements:
        for each in statement["remittances"]:
            paid[each["order_id"]] += each["amount"]
            fees[each["order_id"]] += each["fee"]
    due = 60 * len(paychecks)
    assert result["ledger"] == [
        {"order_id": id, "payee": "P", "opening_balance": 1000, "current_due": due,
         "paid": paid[id], "fees": fees[id], "closing_balance": 1000 + due - paid[id]}
        for _, id in sorted((order["rank"], order["id"]) for order in orders)
    ]
    assert run(tables, history).count("for the period ending") == len(paychecks)


check_run("many weeks", COUNT, 1, 6)
check_run("many paychecks in a week", 1, COUNT, 6)
check_run("many orders in a run", 3, 2, COUNT)

# A statement that couldn't be written mustn't pass for one that was.
if os.path.exists("/dev/full"):
    with open("/dev/full", "w") as full:
        command = [os.environ["PROGRAM"], "tables.json", "paycheck.json"]
        result = subprocess.run(command, stdout=full, stderr=subprocess.PIPE, text=True)
    assert result.returncode == 3 and "the output is incomplete" in result.stderr, result
