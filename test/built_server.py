"""What the scripts share: starting the built server, and calling it as the page would."""
import http.client
import json
import os
import re
import subprocess
import time
import uuid

PASSWORD = uuid.uuid4().hex


def start_server():
    """Its first conservator is Client("cora")."""
    settings = {"ADMIN_EMAIL": "cora@example.com", "ADMIN_PASSWORD": PASSWORD, "SMTP": "log"}
    with open("server.log", "a") as log:
        return subprocess.Popen(
            [os.environ["PROGRAM"]], env={**os.environ, **settings}, stdout=log, stderr=log
        )


def clock(minute):
    return f"{minute // 60:02}:{minute % 60:02}"


def mailed_codes():
    with open("server.log") as log:
        return re.findall(r"/reset#([\w.-]+)", log.read())


class Client:
    def __init__(self, name):
        self.email, self.cookie = f"{name}@example.com", ""

    def post(self, path, **arguments):
        """Returns the reply's status and body."""
        connection = http.client.HTTPConnection("127.0.0.1", int(os.environ["PORT"]), timeout=60)
        headers = {
            "Content-Type": "application/json",
            "Idempotency-Key": uuid.uuid4().hex,
            "Origin": os.environ["URL"],
            "Cookie": self.cookie,
        }
        connection.request("POST", f"/_calls/{path}", json.dumps(arguments), headers)
        reply = connection.getresponse()
        body = reply.read()
        connection.close()
        if path == "account/sign_in" and reply.status == 200 and not self.cookie:
            self.cookie = reply.getheader("Set-Cookie").split(";")[0]
        return reply.status, body

    def call(self, path, **arguments):
        status, body = self.post(path, **arguments)
        assert status == 200, (path, status, body)
        return json.loads(body)

    def sign_in(self):
        for _ in range(300):
            try:
                return self.call("account/sign_in", email=self.email, password=PASSWORD)
            except ConnectionRefusedError:
                time.sleep(0.1)
        raise SystemExit("the server didn't start")

    def invite(self, name):
        """Returns the new guide, signed in."""
        guide, mailed = Client(name), len(mailed_codes())
        self.call("people/invite", name=name, email=guide.email, role="guide")
        for _ in range(300):
            if len(mailed_codes()) > mailed:
                guide.call("reset/set_password", code=mailed_codes()[-1], password=PASSWORD)
                guide.sign_in()
                return guide
            time.sleep(0.1)
        raise SystemExit("the invitation wasn't mailed")
