#!/usr/bin/env python3
"""Fills the built server's memory, and has the office empty it. A simulation has no memory limit."""
import contextlib
import itertools
import time

from client import CLAIMED, DRAFT, MAX_SCANS, OTHERS, call, credentials, export, log_in, send, start


def fill(garage):
    """Uploads scans of 200 codes until it gets 507, and returns the paths of their claims."""
    paths = []
    for first in itertools.count(0, MAX_SCANS):
        status, reply = send(garage, "POST", "/claims", DRAFT)
        if status == 507:
            return paths
        assert status == 201, reply
        paths.append("/claims/" + reply["id"])
        for cycles in range(first, first + MAX_SCANS):
            scan = export("before", cycles, CLAIMED + OTHERS[50:])
            status, reply = send(garage, "POST", paths[-1] + "/scans", scan)
            if status == 507:
                return paths
            assert status == 201, reply


def wait_for_room(garage):
    """The store may hold on to removed rows for a moment, as while it rewrites its log."""
    deadline = time.monotonic() + 30
    while (status := send(garage, "POST", "/claims", DRAFT)[0]) != 201:
        assert status == 507 and time.monotonic() < deadline, status
        time.sleep(0.1)


@contextlib.contextmanager
def running(data, memory):
    server = start(DATA=data, STET_MEMORY=memory)
    try:
        yield
    finally:
        server.terminate()
        server.wait()


def fill_new_service(data, memory):
    with running(data, memory):
        office = log_in("office")
        call(office, "POST", "/garages", credentials("ann"), 201)
        garage = log_in("ann")
        return office, garage, fill(garage)


_, garage, paths = fill_new_service("large", "128MB")
with running("large", "128MB"):
    call(log_in("office"), "DELETE", paths[0], status=204)
    wait_for_room(garage)

# A small service has no room to check a password once it's full. README.md gives two ways out.
office, garage, paths = fill_new_service("small", "64MB")
with running("small", "128MB"):
    log_in("office")
with running("small", "64MB"):
    for path in paths:
        call(office, "DELETE", path, status=204)
    wait_for_room(garage)
