#!/usr/bin/env python3
"""Tries the built server with real sockets and files.

It's run in an empty folder, with the program's path in PROGRAM and a free port in PORT.
"""
import contextlib
import http.client
import json
import os
import secrets
import subprocess

ADMIN_TOKEN = secrets.token_hex(16)


@contextlib.contextmanager
def running_server():
    environment = {**os.environ, "ADMIN_TOKENS": f"root:{ADMIN_TOKEN}"}
    with open("server.log", "ab") as log:
        server = subprocess.Popen(
            [os.environ["PROGRAM"]], env=environment, stdout=subprocess.PIPE, stderr=log
        )
    try:
        assert server.stdout.readline(), open("server.log").read()
        yield server
    finally:
        server.kill()
        server.wait()


class Client:
    def __init__(self, token):
        self.headers = {"Authorization": f"Bearer {token}", "Content-Type": "application/json"}
        self.connection = http.client.HTTPConnection("127.0.0.1", int(os.environ["PORT"]), 60)

    def call(self, method, path, body=None, status=200):
        self.connection.request(method, path, body and json.dumps(body), self.headers)
        response = self.connection.getresponse()
        text = response.read()
        assert response.status == status, (method, path, response.status, text[:200])
        return json.loads(text)


def issue_key(**holder):
    return Client(ADMIN_TOKEN).call("POST", "/keys", {"label": "test", **holder}, 201)["token"]


def main():
    with running_server():
        auditor = issue_key(role="auditor")

    # The server was killed, so whatever it knows now was really on the disk.
    with running_server() as server:
        Client(auditor).call("POST", "/keys", {"label": "test", "role": "brand"}, 403)
        server.terminate()
        assert server.wait(30) == 0


main()
