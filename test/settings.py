#!/usr/bin/env python3
"""Checks which settings the built program starts with, and that it names one that it refuses."""
import os
import subprocess

from service import PORTS, call, wait_until_up

LEAST = {"ADMIN_TOKEN": "0123456789abcdef", "SQL_POOL": "4"}


def start(**changes):
    """A setting that's changed to None is left unset."""
    settings = {name: value for name, value in (os.environ | LEAST | changes).items() if value}
    return subprocess.Popen([os.environ["PROGRAM"]], env=settings, stderr=subprocess.PIPE, text=True)


def check_refused(name, value):
    server = start(**{name: value})
    try:
        _, log = server.communicate(timeout=60)
    finally:
        server.kill()
    assert server.returncode == 2 and name in log, (name, value, server.returncode, log)


def check_started():
    server = start()
    try:
        wait_until_up(PORTS[0])

        # A run has to take its turn, which is what needs that many connections.
        assert call(LEAST["ADMIN_TOKEN"], "POST", "/matching")["offers"] == 0
    finally:
        server.terminate()
        server.communicate()


check_refused("ADMIN_TOKEN", None)
check_refused("ADMIN_TOKEN", LEAST["ADMIN_TOKEN"][:15])
check_refused("SQL_POOL", "3")
check_started()
