"""Starts the built server and calls it, for the scripts in this folder."""
import json
import os
import subprocess
import time
import urllib.error
import urllib.request
import uuid

PASSWORD = "a-long-password"
URL = os.environ["URL"]


class Refused(Exception):
    pass


class Client:
    cookie = ""

    def call(self, export, /, **arguments):
        headers = {
            "content-type": "application/json",
            "cookie": self.cookie,
            "idempotency-key": str(uuid.uuid4()),
            "origin": URL,
        }
        request = urllib.request.Request(
            f"{URL}/_calls/{export}", json.dumps(arguments).encode(), headers
        )
        try:
            with urllib.request.urlopen(request, timeout=30) as reply:
                self.cookie = reply.headers.get("set-cookie", self.cookie).split(";")[0]
                return json.loads(reply.read() or "null")
        except urllib.error.HTTPError as refusal:
            raise Refused(f"{export}: {refusal.code} {refusal.read().decode()}")


def start_server():
    settings = {"ADMIN_USERNAME": "admin", "ADMIN_PASSWORD": PASSWORD, "DATA": "data"}
    server = subprocess.Popen(
        [os.environ["PROGRAM"]], env=os.environ | settings, stderr=subprocess.DEVNULL
    )
    for _ in range(300):
        try:
            urllib.request.urlopen(f"{URL}/healthz", timeout=1)
            return server
        except OSError:
            time.sleep(0.1)
    server.kill()
    raise SystemExit("the server didn't start")


def signed_in(username):
    client = Client()
    client.call("account/sign_in", username=username, password=PASSWORD)
    return client


def hire(staff, username, **details):
    code = staff.call("people/add", username=username, details={"name": username, **details})
    Client().call("account/use_slip", code=code, password=PASSWORD)
    return signed_in(username)
