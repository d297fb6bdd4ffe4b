#!/usr/bin/env python3
"""Runs the built server, for what a simulation can't show: real sockets, files and sizes."""
import json
import os
import subprocess
import urllib.error
import urllib.request

VIN = "1HGCM82633A004352"
CLAIMED = [f"P{number:04X}" for number in range(50)]
OTHERS = [f"U{number:04X}" for number in range(200)]
MAX_SCANS = 1000
MAX_EXPORT_BYTES = 65536


def start():
    settings = {"OFFICE_NAME": "office", "OFFICE_PASSWORD": "office password"}
    server = subprocess.Popen(
        [os.environ["PROGRAM"]], env={**os.environ, **settings}, stdout=subprocess.PIPE
    )
    assert server.stdout.readline(), "the server didn't start"
    return server


def call(token, method, path, body=None, status=200):
    """Sends bytes as they are and anything else as JSON, and checks the reply's status."""
    headers = {"Authorization": f"Bearer {token}"} if token else {}
    if body is not None and not isinstance(body, bytes):
        body = json.dumps(body).encode()
        headers["Content-Type"] = "application/json"
    request = urllib.request.Request(os.environ["URL"] + path, body, headers, method=method)
    try:
        reply = urllib.request.urlopen(request, timeout=60)
    except urllib.error.HTTPError as refusal:
        reply = refusal
    content = reply.read()
    assert reply.status == status, (method, path, reply.status, content[:300])
    return json.loads(content) if "json" in reply.headers.get("Content-Type", "") else content


def credentials(name):
    return {"name": name, "password": f"{name} password"}


def log_in(name):
    return call(None, "POST", "/login", credentials(name))["token"]


def export(stage, cycles, codes):
    head = f"REPAIR-SCAN 1\nvin {VIN}\nstage {stage}\ntaken 2027-01-07T09:30:00Z\ncycles {cycles}\n"
    return (head + "".join(f"code {code} pending\n" for code in codes) + "end\n").encode()


def open_claim(garage):
    draft = {"vin": VIN, "codes": CLAIMED, "description": "x" * 2000}
    return "/claims/" + call(garage, "POST", "/claims", draft, 201)["id"]


def upload(tool, path, contents, status=201):
    return call(tool, "POST", path + "/scans", contents, status)


def fill_claim(tool, path):
    """Gives a claim the most scans that it may have, each with the most codes."""
    upload(tool, path, export("before", 0, CLAIMED + OTHERS[50:]))
    upload(tool, path, export("after", 0, OTHERS))
    for cycles in range(1, MAX_SCANS - 1):
        upload(tool, path, export("drive", cycles, OTHERS))
    assert upload(tool, path, export("drive", 2000, []), 409)["error"] == "too_many_scans"


def count_scans(client, path):
    count, cursor = 0, ""
    while cursor is not None:
        page = call(client, "GET", f"{path}/scans?limit=200&from={cursor}")
        count, cursor = count + len(page["scans"]), page["next"]
    return count


server = start()
try:
    office = log_in("office")
    call(office, "POST", "/garages", credentials("ann"), 201)
    garage = log_in("ann")
    tool = call(garage, "POST", "/keys", {"label": "Bay 1", "password": "ann password"}, 201)["key"]

    # A full claim is verified and printed.
    path = open_claim(garage)
    fill_claim(tool, path)
    assert count_scans(office, path) == MAX_SCANS
    call(office, "POST", path + "/verification")
    assert call(garage, "GET", path + "/verification").count(b"<code>") == MAX_SCANS

    # The largest export is really on the disk.
    second = open_claim(garage)
    largest = export("before", 1000, CLAIMED).ljust(MAX_EXPORT_BYTES, b"#")
    upload(tool, second, largest + b"#", 413)
    scan_id = upload(tool, second, largest)["id"]
    server.kill()
    server.wait()
    server = start()
    assert call(office, "GET", f"{second}/scans/{scan_id}") == largest
    assert call(garage, "GET", path)["status"] == "verified"

    server.terminate()
    assert server.wait(30) == 0, "the server didn't stop cleanly"
finally:
    server.kill()
