"""Starts the built server and calls it, for the scripts here and in slow/. It isn't a test."""
import contextlib
import http.client
import json
import os
import pathlib
import secrets
import socket
import subprocess
import sys
import tempfile

PROJECT = pathlib.Path(__file__).resolve().parent.parent
ADMIN_TOKEN = secrets.token_hex(16)


def run(main):
    """Runs a script's `main` in an empty folder.

    `stet test --scripts` sets PROGRAM and PORT. By hand, they default to what `stet build` wrote
    and to a free port.
    """
    program = pathlib.Path(os.environ.get("PROGRAM", PROJECT / "tmp" / "main")).resolve()
    if not program.exists():
        sys.exit(f"There's no {program}. Run `stet build` first.")
    os.environ["PROGRAM"] = str(program)
    os.environ.setdefault("PORT", str(free_port()))
    os.environ.pop("DATA", None)  # It may name real data.
    with tempfile.TemporaryDirectory() as folder:
        os.chdir(folder)
        main()


def free_port():
    with socket.create_server(("127.0.0.1", 0)) as probe:
        return probe.getsockname()[1]


@contextlib.contextmanager
def running_server():
    environment = {**os.environ, "ADMIN_TOKENS": f"root:{ADMIN_TOKEN}"}
    with open("server.log", "ab") as log:
        server = subprocess.Popen(
            [os.environ["PROGRAM"]], env=environment, stdout=subprocess.PIPE, stderr=log
        )
    try:
        assert server.stdout.readline(), open("server.log").read()
        yield server
    finally:
        server.kill()
        server.wait()


class Client:
    def __init__(self, token):
        self.headers = {"Authorization": f"Bearer {token}", "Content-Type": "application/json"}
        self.connection = http.client.HTTPConnection("127.0.0.1", int(os.environ["PORT"]), 60)

    def call(self, method, path, body=None, status=200, retry_key=None):
        self.send(method, path, body, retry_key)
        return self.receive(path, status)

    def send(self, method, path, body, retry_key=None):
        headers = {**self.headers, "Idempotency-Key": retry_key} if retry_key else self.headers
        self.connection.request(method, path, body and json.dumps(body).encode(), headers)

    def receive(self, path, status=200):
        response = self.connection.getresponse()
        text = response.read()
        assert response.status == status, (path, response.status, text[:200])
        return None if status == 204 else json.loads(text)


def issue_key(**holder):
    return Client(ADMIN_TOKEN).call("POST", "/keys", {"label": "test", **holder}, 201)["token"]


def send_all(token, records, method="PUT", status=200, connections=64, is_keyed=False):
    """Sends them in rounds from one thread, since threads spend most of their time taking turns.

    If `is_keyed`, each one's path is also its `idempotency-key`.
    """
    clients = [Client(token) for _ in range(connections)]
    for start in range(0, len(records), connections):
        shares = list(zip(clients, records[start : start + connections]))
        for client, (path, body) in shares:
            client.send(method, path, body, path if is_keyed else None)
        for client, (path, _) in shares:
            client.receive(path, status)
