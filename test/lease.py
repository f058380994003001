#!/usr/bin/env python3
# Holds a write lease on each of the built server's files, as a file server can. Another process
# that opens the file then waits until the lease is given up, or for 45 seconds.
import datetime
import fcntl
import os
import signal
import socket
import subprocess
import sys
import time

LEAPS = "3644697600 36\n3692217600 37\n"
ADDRESS = ("127.0.0.1", int(os.environ["PORT"]))
PATIENCE = 10  # seconds, for a busy machine. The simulated tests check the exact times.


def save(name, text):
    with open(f"{name}.new", "w") as file:
        file.write(text)
    os.rename(f"{name}.new", name)


def wait_until(what, is_true):
    deadline = time.monotonic() + PATIENCE
    while not is_true():
        if time.monotonic() > deadline:
            sys.exit(f"gave up waiting until {what}")
        time.sleep(0.05)


def is_synchronized():
    with socket.socket(socket.AF_INET, socket.SOCK_DGRAM) as client:
        client.settimeout(PATIENCE)
        client.sendto(b"\x23" + bytes(47), ADDRESS)
        return client.recv(1024)[:2] == b"\x24\x01"


def try_lease(file):
    try:
        fcntl.fcntl(file, fcntl.F_SETLEASE, fcntl.F_WRLCK)
    except BlockingIOError:  # The server has the file open just now.
        return False
    return True


# Returns the leased file, once the server is waiting to open it.
def hold_up(name):
    file = open(name, "r+")
    wait_until("the lease is given", lambda: try_lease(file))
    wait_until("the server opens it", lambda: fcntl.fcntl(file, fcntl.F_GETLEASE) != fcntl.F_WRLCK)
    return file


def is_logged(text):
    with open("log") as log:
        return text in log.read()


signal.signal(signal.SIGIO, signal.SIG_IGN)
save("leaps", LEAPS)
try:
    with open("leaps", "r+") as probe:
        try_lease(probe)
except (AttributeError, OSError):
    with open(os.environ["SKIP_FILE"], "w") as reason:
        reason.write("there are no leases here")
    sys.exit(0)

options = f"--listen 127.0.0.1:{ADDRESS[1]} --leaps leaps --confirmed confirmed --burst 1000"
server = subprocess.Popen(
    [os.environ["PROGRAM"], *options.split()], stdout=subprocess.PIPE, stderr=open("log", "w")
)
try:
    server.stdout.readline()
    save("confirmed", datetime.datetime.now(datetime.timezone.utc).isoformat())
    wait_until("it's synchronized", is_synchronized)
    for name in ["confirmed", "leaps"]:
        with hold_up(name):
            assert is_synchronized()

    save("leaps", f"#@ 4133980800\n{LEAPS}")
    wait_until("the new list is taken", lambda: is_logged("took a new leap list"))
    with hold_up("confirmed"), hold_up("leaps"):
        server.terminate()
        assert server.wait(PATIENCE) == 0
finally:
    server.kill()
