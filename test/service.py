"""Starts the built program for the scripts in this folder, and calls it."""
import contextlib
import http.client
import json
import os
import subprocess
import time

ADMIN_TOKEN = "an-admin-token-for-the-scripts"
PORT = int(os.environ["PORT"])


class Client:
    def __init__(self, token=ADMIN_TOKEN, port=PORT, id=None):
        self.token, self.port, self.id = token, port, id

    def call(self, method, path, body=None):
        """Returns the status and the body, which is decoded if it's JSON."""
        if isinstance(body, dict):
            body = json.dumps(body).encode()
        with contextlib.closing(http.client.HTTPConnection("127.0.0.1", self.port, timeout=120)) as link:
            link.request(method, path, body, {"Authorization": f"Bearer {self.token}"})
            reply = link.getresponse()
            content = reply.read()
        is_json = "json" in reply.getheader("content-type", "")
        return reply.status, json.loads(content) if is_json else content

    def ok(self, method, path, body=None):
        status, reply = self.call(method, path, body)
        assert 200 <= status < 300, (method, path, status, reply)
        return reply


admin = Client(id=1)


def add_person(role, port=PORT):
    account = admin.ok("POST", "/accounts", {"name": role, "role": role})["id"]
    return Client(admin.ok("POST", f"/accounts/{account}/token")["token"], port, account)


def timed(method, path, body=None, client=admin, limit=float("inf")):
    """Like `ok`, but it prints how long the call took, and fails if that's over `limit` seconds."""
    began = time.monotonic()
    reply = client.ok(method, path, body)
    took = time.monotonic() - began
    print(f"{took:5.2f} s  {method} {path}")
    assert took <= limit, f"that's over {limit:.1f} s"
    return reply


def run_sql(statements):
    """Returns the rows, as text."""
    command = ["psql", "-XqtA", os.environ["DATABASE_URL"], "-c", statements]
    return subprocess.run(command, check=True, stdout=subprocess.PIPE, text=True).stdout


@contextlib.contextmanager
def running(port=PORT):
    settings = {**os.environ, "ADMIN_TOKEN": ADMIN_TOKEN, "PORT": str(port)}
    with open(f"{port}.log", "w+") as log:
        server = subprocess.Popen([os.environ["PROGRAM"]], env=settings, stdout=log, stderr=log)
        try:
            wait_until_ready(port)
            yield server
        except Exception:
            log.seek(0)
            print(*log.readlines()[-30:], sep="")
            raise
        finally:
            server.terminate()
            server.wait()


def wait_until_ready(port):
    for _ in range(600):
        with contextlib.suppress(ConnectionError):
            if Client(port=port).call("GET", "/healthz")[0] == 200:
                return
        time.sleep(0.1)
    raise TimeoutError("the server didn't start")
