"""Calls the built server as its page would."""
import json
import os
import time
import urllib.error
import urllib.request
import uuid

URL = os.environ["URL"]
PASSWORD = "a-long-password"


class Refused(Exception):
    def __init__(self, export, status, body):
        super().__init__(f"{export}: {status} {body}")
        self.status = status


class Client:
    def __init__(self):
        self.opener = urllib.request.build_opener(urllib.request.HTTPCookieProcessor())

    def call(self, export, **arguments):
        headers = {"content-type": "application/json", "origin": URL, "idempotency-key": str(uuid.uuid4())}
        request = urllib.request.Request(f"{URL}/_calls/{export}", json.dumps(arguments).encode(), headers)
        try:
            with self.opener.open(request, timeout=30) as reply:
                return json.load(reply)
        except urllib.error.HTTPError as refusal:
            raise Refused(export, refusal.code, refusal.read().decode())


def wait_for(what, find):
    for _ in range(1500):
        if found := find():
            return found
        time.sleep(0.02)
    raise SystemExit(f"gave up waiting for {what}")


def signed_in(email):
    client = Client()
    client.call("account/sign_in", email=email, password=PASSWORD)
    return client
