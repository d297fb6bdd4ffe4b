#!/usr/bin/env python3
"""Runs the built server, for what a simulation can't show: real sockets, files and sizes."""
from client import (
    CLAIMED, MAX_SCANS, OTHERS, call, credentials, export, log_in, open_claim, start, upload,
)

MAX_EXPORT_BYTES = 65536


def fill_claim(tool, path):
    """Gives a claim the most scans that it may have, each with the most codes. Returns the last's id."""
    upload(tool, path, export("before", 0, CLAIMED + OTHERS[50:]))
    upload(tool, path, export("after", 0, OTHERS))
    for cycles in range(1, MAX_SCANS - 1):
        last = upload(tool, path, export("drive", cycles, OTHERS))
    assert upload(tool, path, export("drive", 2000, []), 409)["error"] == "too_many_scans"
    return last["id"]


def count_scans(client, path):
    count, cursor = 0, ""
    while cursor is not None:
        page = call(client, "GET", f"{path}/scans?limit=200&from={cursor}")
        count, cursor = count + len(page["scans"]), page["next"]
    return count


server = start()
try:
    office = log_in("office")
    call(office, "POST", "/garages", credentials("ann"), 201)
    garage = log_in("ann")
    tool = call(garage, "POST", "/keys", {"label": "Bay 1", "password": "ann password"}, 201)["key"]

    # A full claim is verified and printed. A struck scan still takes up its place.
    path = open_claim(garage)
    last_id = fill_claim(tool, path)
    struck = call(office, "POST", f"{path}/scans/{last_id}/strike", {"reason": "x" * 2000})
    assert [code["clear_cycles"] for code in struck["codes"]] == [MAX_SCANS - 3] * len(CLAIMED)
    assert upload(tool, path, export("drive", 2000, []), 409)["error"] == "too_many_scans"
    assert count_scans(office, path) == MAX_SCANS
    call(office, "POST", path + "/verification")
    assert call(garage, "GET", path + "/verification").count(b"<code>") == MAX_SCANS

    # The largest export is really on the disk.
    second = open_claim(garage)
    largest = export("before", 1000, CLAIMED).ljust(MAX_EXPORT_BYTES, b"#")
    upload(tool, second, largest + b"#", 413)
    scan_id = upload(tool, second, largest)["id"]

    # So is the largest that's refused, once a claim has borrowed it.
    upload(tool, second, export("after", 1000, []))
    refused = export("drive", 1001, CLAIMED + OTHERS[50:]).ljust(MAX_EXPORT_BYTES, b"#")
    assert upload(tool, path, refused, 409)["error"] == "already_verified"
    server.kill()
    server.wait()
    server = start()
    assert call(office, "GET", f"{second}/scans/{scan_id}") == largest
    [borrowed_id] = {code["seen_in"] for code in call(garage, "GET", second)["codes"]}
    assert call(office, "GET", f"{second}/scans/{borrowed_id}") == refused
    assert call(garage, "GET", path)["status"] == "verified"

    server.terminate()
    assert server.wait(30) == 0, "the server didn't stop cleanly"
finally:
    server.kill()
