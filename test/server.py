"""Runs the built program for the scripts in this folder, and calls it."""
import contextlib
import http.client
import json
import os
import subprocess
import time

ADMIN = "the-admin-token-for-this-script"


def call(token, method, path, body=None):
    connection = http.client.HTTPConnection("127.0.0.1", int(os.environ["PORT"]), timeout=120)
    headers = {"authorization": f"Bearer {token}", "content-type": "application/json"}
    text = None if body is None else json.dumps(body, separators=(",", ":"))
    connection.request(method, path, text, headers)
    reply = connection.getresponse()
    answer = reply.read()
    connection.close()
    assert reply.status < 300, (method, path, reply.status, answer)
    return json.loads(answer) if answer else None


def wait_until_up():
    for _ in range(600):
        try:
            return call(ADMIN, "GET", "/policy")
        except OSError:
            time.sleep(0.1)
    raise SystemExit("the server didn't start")


@contextlib.contextmanager
def running():
    env = {**os.environ, "ADMIN_TOKEN": ADMIN}
    server = subprocess.Popen([os.environ["PROGRAM"]], env=env, stderr=open("server.log", "w"))
    try:
        wait_until_up()
        yield
    finally:
        server.terminate()
        server.wait()
