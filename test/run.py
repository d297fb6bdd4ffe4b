#!/usr/bin/env python3
"""Runs the built server, for what a simulation can't show: real sockets, files and sizes."""
import json
import os
import subprocess
import urllib.error
import urllib.request

VIN = "1HGCM82633A004352"


def start():
    settings = {"OFFICE_NAME": "office", "OFFICE_PASSWORD": "office password"}
    server = subprocess.Popen(
        [os.environ["PROGRAM"]], env={**os.environ, **settings}, stdout=subprocess.PIPE
    )
    assert server.stdout.readline(), "the server didn't start"
    return server


def call(token, method, path, body=None, status=200):
    """Sends bytes as they are and anything else as JSON, and checks the reply's status."""
    headers = {"Authorization": f"Bearer {token}"} if token else {}
    if body is not None and not isinstance(body, bytes):
        body = json.dumps(body).encode()
        headers["Content-Type"] = "application/json"
    request = urllib.request.Request(os.environ["URL"] + path, body, headers, method=method)
    try:
        reply = urllib.request.urlopen(request, timeout=60)
    except urllib.error.HTTPError as refusal:
        reply = refusal
    content = reply.read()
    assert reply.status == status, (method, path, reply.status, content[:300])
    return json.loads(content) if "json" in reply.headers.get("Content-Type", "") else content


def credentials(name):
    return {"name": name, "password": f"{name} password"}


def log_in(name):
    return call(None, "POST", "/login", credentials(name))["token"]


server = start()
try:
    office = log_in("office")
    call(office, "POST", "/garages", credentials("ann"), 201)
    garage = log_in("ann")
    call(garage, "POST", "/claims", {"vin": VIN, "codes": ["P0301"], "description": "Coil"}, 201)

    server.terminate()
    assert server.wait(30) == 0, "the server didn't stop cleanly"
finally:
    server.kill()
