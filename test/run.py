#!/usr/bin/env python3
"""Runs the built server on real sockets and files. PROGRAM, PORT and URL say where it is."""
import json
import os
import subprocess
import urllib.error
import urllib.request


def start():
    server = subprocess.Popen([os.environ["PROGRAM"]], stdout=subprocess.PIPE)
    assert server.stdout.readline(), "the server didn't start"
    return server


def call(method, path, body=None, token=None, status=200):
    headers = {"content-type": "application/json"}
    if token:
        headers["authorization"] = f"Bearer {token}"
    data = None if body is None else json.dumps(body).encode()
    request = urllib.request.Request(os.environ["URL"] + path, data, headers, method=method)
    try:
        reply = urllib.request.urlopen(request, timeout=60)
    except urllib.error.HTTPError as refusal:
        reply = refusal
    text = reply.read()
    assert reply.status == status, (method, path, reply.status, text[:300])
    return json.loads(text) if text else None


os.environ.update(ADMIN_NAME="ann", ADMIN_PASSWORD="a long password")
server = start()
try:
    token = call("POST", "/login", {"name": "ann", "password": "a long password"})["token"]
    call("POST", "/satellites", {"name": "aurora"}, token, 201)

    # The satellite is really on the disk.
    server.kill()
    server.wait()
    server = start()
    call("POST", "/satellites", {"name": "aurora"}, token, 409)

    server.terminate()
    assert server.wait(10) == 0, "the server didn't stop cleanly"
finally:
    server.kill()
