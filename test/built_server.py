"""Starts the built server and calls it as the page would. The scripts here share this."""
import contextlib
import http.client
import json
import os
import subprocess
import time

DAYS = ["monday", "tuesday", "wednesday", "thursday", "friday"]
PORT = int(os.environ["PORT"])
MANAGER = {"email": "manager@example.com", "password": "a-password"}


class Client:
    def __init__(self, account):
        self.connection = http.client.HTTPConnection("127.0.0.1", PORT, timeout=60)
        self.headers = {"content-type": "application/json"}
        self.call("account/sign_in", **account)

    def call(self, export, **arguments):
        self.connection.request("POST", f"/_calls/{export}", json.dumps(arguments), self.headers)
        reply = self.connection.getresponse()
        body = reply.read()
        assert reply.status in (200, 204), (export, reply.status, body)
        if cookies := reply.headers.get_all("set-cookie"):
            self.headers["cookie"] = "; ".join(cookie.split(";")[0] for cookie in cookies)
        return json.loads(body or "null")


@contextlib.contextmanager
def server(folder, manager=MANAGER):
    settings = {"DATA": f"{folder}/data", "ADMIN_EMAIL": manager["email"], "ADMIN_PASSWORD": manager["password"]}
    process = subprocess.Popen([os.environ["PROGRAM"]], env=os.environ | settings, stderr=subprocess.DEVNULL)
    try:
        yield wait_for_client(manager)
    finally:
        process.terminate()
        process.wait()


def wait_for_client(account):
    for _ in range(300):
        try:
            return Client(account)
        except ConnectionError:
            time.sleep(0.1)
    raise SystemExit("the server didn't start")
