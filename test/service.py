"""Helpers for the scripts that run the built server.

A script starts in an empty folder, with the server's path in PROGRAM and a free port in PORT.
"""
import http.client
import json
import os
import pathlib
import shutil
import subprocess

PASSWORD = "a long password"
OLD_DATA = pathlib.Path(__file__).parent / "data"


class Server:
    """Runs the server for a `with` block, on no data or on one of the archives in test/data."""

    def __init__(self, archive=None):
        if archive:
            shutil.unpack_archive(OLD_DATA / archive, "data")

    def __enter__(self):
        self._start("rosa")
        return self

    def __exit__(self, *_):
        self._kill()

    def restart(self, coordinator="rosa"):
        """Kills it, as a crash would, and starts it again."""
        self._kill()
        self._start(coordinator)

    def stop_cleanly(self):
        self._process.terminate()
        assert self._process.wait(30) == 0, "the server didn't stop cleanly"

    def _start(self, coordinator):
        env = {**os.environ, "COORDINATOR_NAME": coordinator, "COORDINATOR_PASSWORD": PASSWORD}
        with open("server.log", "a") as log:
            self._process = subprocess.Popen(
                [os.environ["PROGRAM"]], env=env, stdout=subprocess.PIPE, stderr=log)
        assert self._process.stdout.readline(), "the server didn't start"

    def _kill(self):
        self._process.kill()
        self._process.wait()


def call(person, method, path, body=None, status=200):
    headers = {"Content-Type": "application/json"}
    if person:
        headers["Authorization"] = "Bearer " + person["token"]
    connection = http.client.HTTPConnection("127.0.0.1", int(os.environ["PORT"]), timeout=60)
    connection.request(method, path, None if body is None else json.dumps(body), headers)
    reply = connection.getresponse()
    text = reply.read()
    connection.close()
    assert reply.status == status, (method, path, reply.status, text[:300])
    return json.loads(text)


def log_in(name):
    return call(None, "POST", "/login", {"name": name, "password": PASSWORD})


def admit(coordinator, name, is_inspector):
    person = call(None, "POST", "/join", {"name": name, "password": PASSWORD})
    roles = {"is_member": not is_inspector, "is_inspector": is_inspector}
    call(coordinator, "PUT", f"/people/{person['id']}/roles", roles)
    return person


def fix(knitter, tags):
    draft = call(knitter, "POST", "/batches", {"technique": "lace", "garments": tags}, 201)
    return call(knitter, "POST", f"/batches/{draft['id']}/fix")
