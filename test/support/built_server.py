"""Starts and calls the built server, whose path is the script's first argument."""
import contextlib
import json
import os
import socket
import subprocess
import sys
import time
from datetime import datetime, timedelta, timezone
from http.cookiejar import CookieJar
from urllib import request

LOGIN = {"email": "marta@example.com", "password": "a long test password"}
ADMIN = {"ADMIN_EMAIL": LOGIN["email"], "ADMIN_PASSWORD": LOGIN["password"]}

with socket.create_server(("127.0.0.1", 0)) as probe:
    PORT = probe.getsockname()[1]

SITE = f"http://127.0.0.1:{PORT}"
cookies = CookieJar()
browser = request.build_opener(request.ProxyHandler({}), request.HTTPCookieProcessor(cookies))


def call(export, **arguments):
    headers = {"content-type": "application/json", "origin": SITE}
    sent = request.Request(f"{SITE}/_calls/{export}", json.dumps(arguments).encode(), headers)
    with browser.open(sent, timeout=30) as reply:
        return json.loads(reply.read() or "null")


def wait_until_serving():
    for _ in range(300):
        with contextlib.suppress(OSError):
            return browser.open(f"{SITE}/healthz", timeout=5).close()
        time.sleep(0.1)
    sys.exit("The server didn't start.")


@contextlib.contextmanager
def server(log=None, **settings):
    env = {**os.environ, "PORT": str(PORT), **settings}
    process = subprocess.Popen([sys.argv[1]], env=env, stdout=log, stderr=log)
    try:
        wait_until_serving()
        yield
    finally:
        process.kill()
        process.wait()


def date_of_tonight():
    """A night may run from noon to 11:59 in Costa Rica. This waits if it's about to end."""
    while True:
        since_noon = datetime.now(timezone.utc) - timedelta(hours=6 + 12)
        if (since_noon + timedelta(minutes=2)).date() == since_noon.date():
            return str(since_noon.date())
        time.sleep(1)
