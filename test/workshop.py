"""Starts the built server for a script, signs in to it, and calls it as the page would.

This has no #! line, so `stet test --scripts` doesn't run it by itself.
"""
import contextlib
import json
import os
import re
import subprocess
import tempfile
import time
import urllib.request

URL = os.environ["URL"]
OAK = {"wood": "Oak", "thickness": 32, "width": 280}
FOREMAN = {"email": "foreman@example.com", "password": "a-long-password"}
cookies = urllib.request.HTTPCookieProcessor()
client = urllib.request.build_opener(urllib.request.ProxyHandler({}), cookies)
server_log = tempfile.NamedTemporaryFile("a")


def call(export, **arguments):
    headers = {"content-type": "application/json", "origin": URL}
    request = urllib.request.Request(f"{URL}/_calls/{export}", json.dumps(arguments).encode(), headers)
    with client.open(request, timeout=60) as reply:
        return json.loads(reply.read() or "null")


def sign_in(person):
    call("account/sign_in", **person)


def add_joiner(name, person):
    call("people/invite", name=name, email=person["email"], role="joiner")
    for _ in range(300):
        if link := re.search(r"/reset#([\w.-]+)", read_log()):
            return call("reset/set_password", code=link[1], password=person["password"])
        time.sleep(0.1)
    raise SystemExit("The invitation wasn't printed.")


def read_log():
    with open(server_log.name) as log:
        return log.read()


def wait_for_server():
    for _ in range(300):
        try:
            return client.open(f"{URL}/healthz").close()
        except OSError:
            time.sleep(0.1)
    raise SystemExit("The server didn't start.")


@contextlib.contextmanager
def running_server():
    """Signs in as the foreman, and prints the end of the server's log if the script fails."""
    settings = {"ADMIN_EMAIL": FOREMAN["email"], "ADMIN_PASSWORD": FOREMAN["password"], "SMTP": "log"}
    server = subprocess.Popen(
        [os.environ["PROGRAM"]], env={**os.environ, **settings}, stdout=server_log, stderr=server_log
    )
    try:
        wait_for_server()
        sign_in(FOREMAN)
        yield
    except BaseException:
        print(*read_log().splitlines()[-20:], sep="\n")
        raise
    finally:
        server.terminate()
        server.wait()
