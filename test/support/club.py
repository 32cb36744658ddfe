"""Runs the built server for a script, and calls it."""
import contextlib
import http.client
import json
import os
import subprocess
import time

SECRETARY = "the-secretarys-token-for-scripts"


def long_name(number):
    """A name of the most characters, nearly all of which take four bytes."""
    return f"{number:04}" + "🌻" * 96


class Server:
    def __init__(self, port):
        self.connection = http.client.HTTPConnection("127.0.0.1", port, timeout=120)

    def call(self, method, path, body=None, token=SECRETARY, status=None):
        """Returns the reply's JSON, once it has checked for `status`, or else for a success."""
        headers = {"Authorization": f"Bearer {token}", "Content-Type": "application/json"}
        self.connection.request(method, path, None if body is None else json.dumps(body), headers)
        reply = self.connection.getresponse()
        text = reply.read()
        is_expected = reply.status == status if status else reply.status < 300
        assert is_expected, (method, path, reply.status, text[:300])
        return json.loads(text) if text else None

    def timed(self, method, path, status=None):
        """Calls it, and prints how long that took."""
        began = time.monotonic()
        reply = self.call(method, path, status=status)
        print(f"{method} {path}: {time.monotonic() - began:.1f} s", flush=True)
        return reply

    def add(self, path, **fields):
        return self.call("POST", path, fields)["id"]

    def token_of(self, account):
        return self.call("POST", f"/accounts/{account}/token")["token"]

    def hold_show(self, judge, held_on, classes, prizes):
        """`classes` has the members who take each class's places, first to third."""
        show = self.judge_show(judge, held_on, classes, prizes)
        self.call("PUT", f"{show}/stage", {"stage": "published"})

    def judge_show(self, judge, held_on, classes, prizes, name="Show"):
        """The same, but it leaves the show at `judging`, and returns its path."""
        show = f"/shows/{self.add('/shows', name=name, held_on=held_on)}"
        for class_id, members in classes.items():
            self.call("PUT", f"{show}/classes/{class_id}", prizes)
            for member in members:
                self.call("POST", f"{show}/classes/{class_id}/exhibits", {"member_id": member})
        self.call("PUT", f"{show}/stage", {"stage": "judging"})
        for class_id, members in classes.items():
            placings = dict(zip(["first", "second", "third"], range(1, len(members) + 1)))
            self.call("PUT", f"{show}/classes/{class_id}/judging", placings, token=judge)
        return show


@contextlib.contextmanager
def running():
    """Starts the server, and kills it without warning at the end."""
    port = int(os.environ["PORT"])
    with open("server.log", "a") as log:
        environment = {**os.environ, "ADMIN_TOKEN": SECRETARY}
        process = subprocess.Popen([os.environ["PROGRAM"]], env=environment, stderr=log)
    try:
        deadline = time.monotonic() + 60
        while True:
            server = Server(port)
            try:
                server.call("GET", "/classes")
                break
            except ConnectionError:
                assert process.poll() is None and time.monotonic() < deadline, "it didn't start"
                time.sleep(0.1)
        yield server
    finally:
        process.kill()
        process.wait()
