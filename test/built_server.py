"""Starts a built server and calls it, for the scripts here and in slow/."""
import contextlib
import http.client
import json
import os
import re
import socket
import subprocess
import tempfile
import time

PASSWORD = "a-long-password"


def wait_for(find):
    for _ in range(3_000):
        if found := find():
            return found
        time.sleep(0.01)
    raise TimeoutError(find)


class Person:
    def __init__(self, port):
        self.port, self.cookie = port, ""

    def post(self, export, **arguments):
        """Returns the reply's status and its body."""
        connection = http.client.HTTPConnection("127.0.0.1", self.port, timeout=60)
        connection.request("POST", f"/_calls/{export}", json.dumps(arguments), {
            "content-type": "application/json",
            "cookie": self.cookie,
            "origin": f"http://127.0.0.1:{self.port}",
        })
        reply = connection.getresponse()
        body = reply.read().decode()
        connection.close()
        if cookies := reply.headers.get_all("set-cookie"):
            self.cookie = "; ".join(cookie.split(";")[0] for cookie in cookies)
        return reply.status, body

    def call(self, export, **arguments):
        status, body = self.post(export, **arguments)
        assert status == 200, f"{export}: {status} {body}"
        return json.loads(body)


class Server:
    def __init__(self, port, log):
        self.port, self.log = port, log
        self.manager = self.signed_in("manager")

    def signed_in(self, name):
        person = Person(self.port)
        person.call("account/sign_in", email=f"{name}@example.com", password=PASSWORD)
        return person

    def invited(self, name, role):
        self.manager.call("people/invite", name=name, email=f"{name}@example.com", role=role)
        code = wait_for(lambda: re.search(r"/reset#(\w+)", self.log.read()))[1]
        Person(self.port).call("reset/set_password", code=code, password=PASSWORD)
        return self.signed_in(name)


def is_listening(port):
    with socket.socket() as probe:
        return probe.connect_ex(("127.0.0.1", port)) == 0


@contextlib.contextmanager
def running(program, port, data=None):
    """Unless it's given a folder of data, the server starts with none."""
    with tempfile.TemporaryDirectory() as folder, open(f"{folder}/log", "w") as output:
        settings = {
            "PORT": str(port),
            "DATA": data or f"{folder}/data",
            "SMTP": "log",
            "ADMIN_EMAIL": "manager@example.com",
            "ADMIN_PASSWORD": PASSWORD,
        }
        process = subprocess.Popen(
            [program], env=os.environ | settings, stdout=output, stderr=output
        )
        try:
            wait_for(lambda: is_listening(port))
            with open(f"{folder}/log") as log:
                yield Server(port, log)
        finally:
            process.terminate()
            process.wait()
