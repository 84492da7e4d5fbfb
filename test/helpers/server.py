"""Runs the built program for the scripts in test/, and calls it."""
import contextlib
import http.client
import json
import os
import subprocess
import time

ADMIN = "the-admin-token-for-this-script"


def send(token, method, path, body=None, port=None):
    """Returns the status, and the body's JSON."""
    connection = http.client.HTTPConnection("127.0.0.1", int(port or os.environ["PORT"]), timeout=120)
    headers = {"authorization": f"Bearer {token}", "content-type": "application/json"}
    text = None if body is None else json.dumps(body, separators=(",", ":"))
    connection.request(method, path, text, headers)
    reply = connection.getresponse()
    answer = reply.read()
    connection.close()
    return reply.status, json.loads(answer) if answer else None


def call(token, method, path, body=None, port=None):
    status, answer = send(token, method, path, body, port)
    assert status < 300, (method, path, status, answer)
    return answer


def add_account(name, role):
    """Returns its id and its token."""
    id = call(ADMIN, "POST", "/accounts", {"name": name, "role": role})["id"]
    return id, call(ADMIN, "POST", f"/accounts/{id}/token")["token"]


def file(year, reason=None):
    call(ADMIN, "POST", f"/reports/{year}/filings", {"reason": reason})


def sql(statements):
    subprocess.run(["psql", "-qX", os.environ["DATABASE_URL"], "-c", statements], check=True)


def wait_until_up(port):
    for _ in range(600):
        try:
            return call(ADMIN, "GET", "/policy", port=port)
        except OSError:
            time.sleep(0.1)
    raise SystemExit("the server didn't start")


@contextlib.contextmanager
def running(port=None):
    env = {**os.environ, "ADMIN_TOKEN": ADMIN, "PORT": str(port or os.environ["PORT"])}
    server = subprocess.Popen([os.environ["PROGRAM"]], env=env, stderr=open("server.log", "a"))
    try:
        wait_until_up(port)
        yield
    finally:
        server.terminate()
        server.wait()
