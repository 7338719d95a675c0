"""Starts and calls the built server, for the scripts in this folder. It has no #! line, so it isn't
run as a script itself."""
import contextlib
import datetime
import http.client
import json
import os
import subprocess
import time

TOKEN = "the-token-for-this-script"

# The server's zone is one where it's now about noon, so that its day can't change during the run.
hours_east = 12 - datetime.datetime.now(datetime.timezone.utc).hour
today = datetime.datetime.now(datetime.timezone(datetime.timedelta(hours=hours_east))).date()
connection = http.client.HTTPConnection("127.0.0.1", int(os.environ["PORT"]))


def day(offset):
    return str(today + datetime.timedelta(offset))


def call(method, path, body=None, status=(200, 201)):
    headers = {"authorization": f"Bearer {TOKEN}", "content-type": "application/json"}
    connection.request(method, path, None if body is None else json.dumps(body), headers)
    reply = connection.getresponse()
    text = reply.read()
    assert reply.status in status, (method, path, body, reply.status, text)
    return json.loads(text)


def post(path, **body):
    return call("POST", path, body)


def timed_plan():
    began = time.monotonic()
    plan = call("GET", "/plan")
    print(f"a plan with {len(plan['moves'])} moves took {time.monotonic() - began:.2f} s")
    return plan


def wait_for_server():
    for _ in range(600):
        try:
            return call("GET", "/colony")
        except OSError:
            connection.close()
            time.sleep(0.1)
    raise SystemExit("the server didn't start")


@contextlib.contextmanager
def running_server():
    settings = dict(os.environ, ADMIN_TOKEN=TOKEN, TZ=f"LAB{-hours_east}")
    with open("server.log", "w") as log:
        server = subprocess.Popen([os.environ["PROGRAM"]], env=settings, stderr=log)
    try:
        wait_for_server()
        yield
    finally:
        server.terminate()
        server.wait()
