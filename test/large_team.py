#!/usr/bin/env python3
"""Has the built server disable a host who has 1,000 calls, in a team of 100 with a year of hours,
and then does the same with a year of time off. Each time, a customer then undoes a cancellation."""
import collections
import datetime
import os
import time

import built_server

HOSTS, CALLS = 100, 1_000


def disable(manager, host_id, _dates):
    manager.call("people/set_disabled", id=host_id, is_disabled=True)


def take_off_and_come_back(manager, host_id, dates):
    wanted = {"host_id": host_id, "first": dates[0], "last": dates[-1]}
    preview = manager.call("time_off/preview", wanted=wanted)
    assert [call["will_be_canceled"] for call in preview["calls"]] == [False] * CALLS
    manager.call("time_off/confirm", wanted=wanted, shown_as_canceled=[])
    assert days_and_calls(manager, host_id) == (0, 0)
    manager.call("time_off/end", seen=wanted, back=dates[0])
    assert days_and_calls(manager, host_id) == (len(dates), 0)


def cancel_and_undo(customer):
    call_id = customer.call("appointments/mine")["upcoming"][0]["appointment"]["id"]
    for export in ["appointments/cancel", "booking/undo_cancellation"]:
        customer.call(export, seen=customer.call("appointments/one", id=call_id)["appointment"])
    return customer.call("appointments/one", id=call_id)["appointment"]


def days_and_calls(manager, host_id):
    [row] = [row for row in manager.call("report/by_host", period="all_time") if row["id"] == host_id]
    return row["days_worked"], row["calls"]


def play(server, take_out):
    manager = server.manager
    dates = [str(datetime.date.today() + datetime.timedelta(days)) for days in range(3, 363)]

    def add_host(name):
        seen = [{"date": date, "hours": []} for date in dates]
        server.invited(name, "host").call("hours/set", seen=seen, hours=list(range(9, 17)))

    add_host("leaver")
    customers = [server.invited(f"customer{number}", "customer") for number in range(10)]
    for number in range(CALLS):
        start = f"{dates[number // 4]}T{10 + number % 4}:00:00Z"
        customers[number % 10].call("booking/confirm", start=start, topic="")
    for number in range(HOSTS - 1):
        add_host(f"host{number}")

    [leaver] = [person for person in manager.call("people/list") if person["name"] == "leaver"]
    began = time.monotonic()
    take_out(manager, leaver["id"], dates)
    print(f"{take_out.__name__} took {time.monotonic() - began:.2f} s.")

    chart = manager.call("report/by_host", period="all_time")
    counts = collections.Counter(row["calls"] for row in chart)
    assert counts == {10: 89, 11: 10} | ({} if take_out is disable else {0: 1}), chart

    # A host who is back from time off is now furthest below their share.
    call = cancel_and_undo(customers[0])
    assert not call["is_canceled"] and (call["host"] == "leaver") == (take_out is not disable), call


for take_out in [disable, take_off_and_come_back]:
    with built_server.running(os.environ["PROGRAM"], int(os.environ["PORT"])) as server:
        play(server, take_out)
