#!/usr/bin/env python3
"""Has the built server disable a host who has 1,000 calls, in a team of 100 with a year of hours,
and then does the same with a year of time off. Each time, a customer then undoes a cancellation."""
import collections
import datetime
import http.client
import json
import os
import re
import socket
import subprocess
import tempfile
import time

HOSTS, CALLS, PASSWORD = 100, 1_000, "a-long-password"


def wait_for(find):
    for _ in range(3_000):
        if found := find():
            return found
        time.sleep(0.01)
    raise TimeoutError(find)


class Person:
    def __init__(self, port):
        self.port, self.cookie = port, ""

    def call(self, export, **arguments):
        connection = http.client.HTTPConnection("127.0.0.1", self.port, timeout=60)
        connection.request("POST", f"/_calls/{export}", json.dumps(arguments), {
            "content-type": "application/json",
            "cookie": self.cookie,
            "origin": f"http://127.0.0.1:{self.port}",
        })
        reply = connection.getresponse()
        body = reply.read()
        connection.close()
        assert reply.status == 200, f"{export}: {reply.status} {body}"
        if cookies := reply.headers.get_all("set-cookie"):
            self.cookie = "; ".join(cookie.split(";")[0] for cookie in cookies)
        return json.loads(body)


def disable(manager, host_id, _dates):
    manager.call("people/set_disabled", id=host_id, is_disabled=True)


def take_off_and_come_back(manager, host_id, dates):
    wanted = {"host_id": host_id, "first": dates[0], "last": dates[-1]}
    preview = manager.call("time_off/preview", wanted=wanted)
    assert [call["will_be_canceled"] for call in preview["calls"]] == [False] * CALLS
    manager.call("time_off/confirm", wanted=wanted, shown_as_canceled=[])
    assert days_and_calls(manager, host_id) == (0, 0)
    manager.call("time_off/end", seen=wanted, back=dates[0])
    assert days_and_calls(manager, host_id) == (len(dates), 0)


def cancel_and_undo(customer):
    call_id = customer.call("appointments/mine")["upcoming"][0]["appointment"]["id"]
    for export in ["appointments/cancel", "booking/undo_cancellation"]:
        customer.call(export, seen=customer.call("appointments/one", id=call_id)["appointment"])
    return customer.call("appointments/one", id=call_id)["appointment"]


def days_and_calls(manager, host_id):
    [row] = [row for row in manager.call("report/by_host", period="all_time") if row["id"] == host_id]
    return row["days_worked"], row["calls"]


def play(port, log, take_out):
    manager = Person(port)
    manager.call("account/sign_in", email="manager@example.com", password=PASSWORD)

    def invited(name, role):
        person, email = Person(port), f"{name}@example.com"
        manager.call("people/invite", name=name, email=email, role=role)
        code = wait_for(lambda: re.search(r"/reset#(\w+)", log.read()))[1]
        person.call("reset/set_password", code=code, password=PASSWORD)
        person.call("account/sign_in", email=email, password=PASSWORD)
        return person

    dates = [str(datetime.date.today() + datetime.timedelta(days)) for days in range(3, 363)]

    def add_host(name):
        seen = [{"date": date, "hours": []} for date in dates]
        invited(name, "host").call("hours/set", seen=seen, hours=list(range(9, 17)))

    add_host("leaver")
    customers = [invited(f"customer{number}", "customer") for number in range(10)]
    for number in range(CALLS):
        start = f"{dates[number // 4]}T{10 + number % 4}:00:00Z"
        customers[number % 10].call("booking/confirm", start=start, topic="")
    for number in range(HOSTS - 1):
        add_host(f"host{number}")

    [leaver] = [person for person in manager.call("people/list") if person["name"] == "leaver"]
    began = time.monotonic()
    take_out(manager, leaver["id"], dates)
    print(f"{take_out.__name__} took {time.monotonic() - began:.2f} s.")

    chart = manager.call("report/by_host", period="all_time")
    counts = collections.Counter(row["calls"] for row in chart)
    assert counts == {10: 89, 11: 10} | ({} if take_out is disable else {0: 1}), chart

    # A host who is back from time off is now furthest below their share.
    call = cancel_and_undo(customers[0])
    assert not call["is_canceled"] and (call["host"] == "leaver") == (take_out is not disable), call


def is_listening(port):
    with socket.socket() as probe:
        return probe.connect_ex(("127.0.0.1", port)) == 0


def on_new_server(take_out):
    port = int(os.environ["PORT"])
    with tempfile.TemporaryDirectory() as folder, open(f"{folder}/log", "w") as output:
        settings = {
            "PORT": str(port),
            "DATA": f"{folder}/data",
            "SMTP": "log",
            "ADMIN_EMAIL": "manager@example.com",
            "ADMIN_PASSWORD": PASSWORD,
        }
        server = subprocess.Popen(
            [os.environ["PROGRAM"]], env=os.environ | settings, stdout=output, stderr=output
        )
        try:
            wait_for(lambda: is_listening(port))
            with open(f"{folder}/log") as log:
                play(port, log, take_out)
        finally:
            server.terminate()
            server.wait()


on_new_server(disable)
on_new_server(take_off_and_come_back)
