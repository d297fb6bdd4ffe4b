#!/usr/bin/env python3
"""Fills the built server's memory, and has the office empty it. A simulation has no memory limit."""
import itertools

from client import (
    CLAIMED, MAX_SCANS, OTHERS, call, credentials, export, log_in, open_claim, send, start,
)

MEMORY = "128MB"


def fill(garage):
    """Uploads scans of 200 codes until one gets 507, and returns the paths of their claims."""
    paths = []
    for cycles in itertools.count():
        if cycles % MAX_SCANS == 0:
            paths.append(open_claim(garage))
        scan = export("before", cycles, CLAIMED + OTHERS[50:])
        status, reply = send(garage, "POST", paths[-1] + "/scans", scan)
        if status == 507:
            return paths
        assert status == 201, reply


server = start(STET_MEMORY=MEMORY)
try:
    office = log_in("office")
    call(office, "POST", "/garages", credentials("ann"), 201)
    garage = log_in("ann")
    paths = fill(garage)
    server.terminate()
    server.wait()
    server = start(STET_MEMORY=MEMORY)

    call(log_in("office"), "DELETE", paths[0], status=204)
    open_claim(garage)
finally:
    server.kill()
