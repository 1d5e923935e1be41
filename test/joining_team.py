#!/usr/bin/env python3
"""Sends the built server a customer's booking and their change of role together, 100 times."""
import concurrent.futures
import datetime
import os
import threading

import built_server

TRIES = 100


def together(*requests):
    barrier = threading.Barrier(len(requests))

    def send(request):
        barrier.wait()
        return request()

    with concurrent.futures.ThreadPoolExecutor(len(requests)) as pool:
        return list(pool.map(send, requests))


with built_server.running(os.environ["PROGRAM"], int(os.environ["PORT"])) as server:
    manager = server.manager
    dates = [str(datetime.date.today() + datetime.timedelta(3 + days)) for days in range(TRIES)]
    seen = [{"date": date, "hours": []} for date in dates]
    server.invited("hana", "host").call("hours/set", seen=seen, hours=[10])
    ann = server.invited("ann", "customer")
    [ann_id] = [person["id"] for person in manager.call("people/list") if person["name"] == "ann"]

    for number, date in enumerate(dates):
        role = ["host", "manager"][number % 2]
        booking, joining = together(
            lambda: ann.post("booking/confirm", start=f"{date}T10:00:00Z", topic=""),
            lambda: manager.post("people/set_role", id=ann_id, role=role),
        )
        upcoming = ann.call("appointments/mine")["upcoming"]
        booked = [it["appointment"] for it in upcoming if not it["appointment"]["is_canceled"]]
        if joining[0] == 200:
            assert "Only customers book calls" in booking[1] and not booked, (number, booking)
            manager.call("people/set_role", id=ann_id, role="customer")
        else:
            assert booking[0] == 200 and "Cancel that first" in joining[1], (booking, joining)
            [call] = booked
            ann.call("appointments/cancel", seen=call)
