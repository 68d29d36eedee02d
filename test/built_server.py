"""Starts and calls the built server, for the scripts beside this module."""
import contextlib
import http.client
import json
import os
import subprocess
import time

ADMIN = "the-admin-token-for-this-script"
PORT = int(os.environ["PORT"])


def send(token, method, path, body=None, port=PORT):
    """Returns the reply's status and its JSON."""
    connection = http.client.HTTPConnection("127.0.0.1", port, timeout=60)
    headers = {"authorization": f"Bearer {token}", "content-type": "application/json"}
    connection.request(method, path, body and json.dumps(body, ensure_ascii=False).encode(), headers)
    reply = connection.getresponse()
    text = reply.read()
    connection.close()
    return reply.status, text and json.loads(text)


def call(token, method, path, body=None):
    """Sends a request that has to succeed, and returns the reply's JSON."""
    status, reply = send(token, method, path, body)
    assert status < 300, (method, path, status, reply)
    return reply


def wait_until_ready(port):
    for _ in range(300):
        try:
            status, reply = send(ADMIN, "GET", "/rates", port=port)
            assert status == 200, (port, status, reply)
            return
        except ConnectionError:
            time.sleep(0.1)
    raise SystemExit(f"The server on port {port} didn't start.")


@contextlib.contextmanager
def servers_on(*ports):
    """Runs a copy of the server on each port. They start together, and share a database."""
    with open("servers.log", "a") as log:
        servers = [
            subprocess.Popen([os.environ["PROGRAM"]], stderr=log,
                             env={**os.environ, "ADMIN_TOKEN": ADMIN, "PORT": str(port)})
            for port in ports
        ]
    try:
        for port in ports:
            wait_until_ready(port)
        yield
    finally:
        for server in servers:
            server.terminate()
            server.wait()
