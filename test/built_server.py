"""What the scripts share: running the built server, and calling it as someone."""
import json
import os
import subprocess
import time
import urllib.request
import uuid
from contextlib import contextmanager
from http.cookiejar import CookieJar

PROGRAM = os.environ["PROGRAM"]
URL = os.environ["URL"].rstrip("/")


def new_browser(cookies=None):
    no_proxy = urllib.request.ProxyHandler({})
    return urllib.request.build_opener(no_proxy, urllib.request.HTTPCookieProcessor(cookies))


def wait_until_ready():
    for _ in range(300):
        try:
            return new_browser().open(f"{URL}/healthz", timeout=5).close()
        except OSError:
            time.sleep(0.1)
    raise TimeoutError("The server didn't start.")


@contextmanager
def running_server(**settings):
    server = subprocess.Popen([PROGRAM], env={**os.environ, **settings})
    try:
        wait_until_ready()
        yield
    finally:
        server.kill()
        server.wait()


class Account:
    def __init__(self, name):
        self.cookies = CookieJar()
        self.browser = new_browser(self.cookies)
        self.call("account/join", name=name, password="a-password")

    def call(self, export, has_key=True, **arguments):
        headers = {"Content-Type": "application/json"}
        if has_key:
            headers["Idempotency-Key"] = str(uuid.uuid4())
        body = json.dumps(arguments).encode()
        request = urllib.request.Request(f"{URL}/_calls/{export}", body, headers)
        with self.browser.open(request, timeout=30) as reply:
            return json.load(reply)
