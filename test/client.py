"""What the scripts share: starting the built server, and calling it as the page does."""
import json
import os
import subprocess
import time
from urllib.error import HTTPError
from urllib.request import HTTPCookieProcessor, ProxyHandler, Request, build_opener
from uuid import uuid4

URL, PASSWORD = os.environ["URL"], "a-long-password"


def wait_for(what, attempt):
    for _ in range(300):
        try:
            return attempt()
        except (OSError, IndexError):
            time.sleep(0.1)
    raise SystemExit(f"Gave up waiting for {what}.")


# Returns once it's answering. It prints each mail in its log, and doesn't send it.
def start_server(settings, log=None):
    environment = os.environ | settings | {"SMTP": "log"}
    server = subprocess.Popen([os.environ["PROGRAM"]], env=environment, stderr=log)
    browser = build_opener(ProxyHandler({}))
    try:
        wait_for("the server", lambda: browser.open(f"{URL}/healthz", timeout=5).close())
    except BaseException:
        stop_server(server)
        raise
    return server


def stop_server(server):
    server.kill()
    server.wait()


class Refused(Exception):
    def __init__(self, export, arguments, reply):
        super().__init__(f"{export} {arguments} got {reply}")
        self.reply = reply


class Person:
    def __init__(self, name):
        self.name, self.email = name, f"{name.lower()}@example.com"
        self.browser = build_opener(ProxyHandler({}), HTTPCookieProcessor())

    def sign_in(self):
        self.call("account/sign_in", email=self.email, password=PASSWORD)
        return self

    def call(self, export, **arguments):
        key = str(uuid4())
        headers = {"content-type": "application/json", "idempotency-key": key, "origin": URL}
        request = Request(f"{URL}/_calls/{export}", json.dumps(arguments).encode(), headers)
        try:
            with self.browser.open(request, timeout=60) as reply:
                return json.loads(reply.read() or "null")
        except HTTPError as error:
            raise Refused(export, arguments, error.read()) from error

    # Returns the result, or else why it was refused.
    def attempt(self, export, **arguments):
        try:
            return self.call(export, **arguments)
        except Refused as refused:
            return json.loads(refused.reply)["message"]
