#!/usr/bin/env python3
"""Strikes a scan out of a garage's 20 claims on one vehicle, each of which then borrows 50 others.
Another garage's claim is turned down meanwhile, and borrows those when it's reopened.

Its argument is how many scans each claim has. slow/strike.sh passes the limit, which is 1,000.
"""
import sys
import time

from client import CLAIMED, OTHERS, call, credentials, export, log_in, open_claim, start, upload

SCANS = int(sys.argv[1]) if len(sys.argv) > 1 else 50


def timed(*request):
    began = time.monotonic()
    reply = call(*request)
    print(f"{request[1]} {request[2][-20:]}: {time.monotonic() - began:.2f} s")
    return reply


server = start()
try:
    office = log_in("office")
    for name in ["ann", "bo", "cy"]:
        call(office, "POST", "/garages", credentials(name), 201)
    ann, bo, cy = log_in("ann"), log_in("bo"), log_in("cy")
    paths, bos_path, cys_path = [open_claim(ann) for _ in range(20)], open_claim(bo), open_claim(cy)
    upload(bo, bos_path, export("before", 0, CLAIMED))
    upload(bo, bos_path, export("after", 0, CLAIMED))
    for contents in [export("before", 0, CLAIMED + OTHERS[50:]), export("after", 0, OTHERS)]:
        for path in paths:
            upload(ann, path, contents)
        upload(cy, cys_path, contents)

    # Every claim borrows the false scan, and so passes over the true ones at the end.
    false_id = upload(bo, bos_path, export("drive", 1, CLAIMED))["id"]
    for cycles in range(2, SCANS - 1):
        for path in paths:
            upload(ann, path, export("drive", cycles, OTHERS))
        upload(cy, cys_path, export("drive", cycles, OTHERS))
    true_ids = [upload(bo, bos_path, export("drive", SCANS, [code]))["id"] for code in CLAIMED]

    def expect_seen_in(ids):
        listed = timed(ann, "GET", "/claims?status=sent_back")["claims"]
        assert [[code["seen_in"] for code in claim["codes"]] for claim in listed] == [ids] * 20

    expect_seen_in([false_id] * 50)
    reason = {"reason": "x" * 2000}
    call(office, "POST", cys_path + "/turn-down", reason)
    timed(office, "POST", f"{bos_path}/scans/{false_id}/strike", reason)
    expect_seen_in(true_ids)
    assert timed(office, "POST", paths[0] + "/turn-down", reason)["status"] == "turned_down"
    reopened = timed(office, "POST", cys_path + "/reopen", reason)
    assert [code["seen_in"] for code in reopened["codes"]] == true_ids
finally:
    server.kill()
