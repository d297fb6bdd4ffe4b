"""Starts the built server and sends it requests, for the scripts."""
import json
import os
import subprocess
import urllib.error
import urllib.request

VIN = "1HGCM82633A004352"
CLAIMED = [f"P{number:04X}" for number in range(50)]
OTHERS = [f"U{number:04X}" for number in range(200)]
MAX_SCANS = 1000
DRAFT = {"vin": VIN, "codes": CLAIMED, "description": "x" * 2000}


def start(**more):
    settings = {"OFFICE_NAME": "office", "OFFICE_PASSWORD": "office password", **more}
    server = subprocess.Popen(
        [os.environ["PROGRAM"]], env={**os.environ, **settings}, stdout=subprocess.PIPE
    )
    assert server.stdout.readline(), "the server didn't start"
    return server


def send(token, method, path, body=None):
    """Sends bytes as they are and anything else as JSON, and returns the status and the body."""
    headers = {"Authorization": f"Bearer {token}"} if token else {}
    if body is not None and not isinstance(body, bytes):
        body = json.dumps(body).encode()
        headers["Content-Type"] = "application/json"
    request = urllib.request.Request(os.environ["URL"] + path, body, headers, method=method)
    try:
        reply = urllib.request.urlopen(request, timeout=60)
    except urllib.error.HTTPError as refusal:
        reply = refusal
    content = reply.read()
    is_json = "json" in reply.headers.get("Content-Type", "")
    return reply.status, json.loads(content) if is_json else content


def call(token, method, path, body=None, status=200):
    """Like `send`, but checks the status and returns just the body."""
    got, content = send(token, method, path, body)
    assert got == status, (method, path, got, str(content)[:300])
    return content


def credentials(name):
    return {"name": name, "password": f"{name} password"}


def log_in(name):
    return call(None, "POST", "/login", credentials(name))["token"]


def export(stage, cycles, codes):
    head = f"REPAIR-SCAN 1\nvin {VIN}\nstage {stage}\ntaken 2027-01-07T09:30:00Z\ncycles {cycles}\n"
    return (head + "".join(f"code {code} pending\n" for code in codes) + "end\n").encode()


def open_claim(garage):
    return "/claims/" + call(garage, "POST", "/claims", DRAFT, 201)["id"]


def upload(tool, path, contents, status=201):
    return call(tool, "POST", path + "/scans", contents, status)
