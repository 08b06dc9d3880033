"""Starts the built program for a script, and calls it."""
import contextlib
import http.client
import json
import os
import subprocess
import time

ADMIN = "the-administrators-token-for-scripts"


def psql(*statements):
    """Runs them in one transaction, and returns what they selected, as text."""
    command = ["psql", "-qAt", os.environ["DATABASE_URL"], "-c", ";".join(statements)]
    return subprocess.check_output(command, text=True)


def use_new_schema(name):
    """Sends psql to a new, empty schema, and returns the URL option that sends a server there."""
    os.environ["PGOPTIONS"] = f"-c search_path={name}"  # Only psql reads this.
    psql(f"create schema {name}")
    return f"schema={name}"


class Server:
    def __init__(self, port, database_url):
        self.port, self.database_url = port, database_url
        self.start()

    def start(self):
        env = dict(os.environ, PORT=str(self.port), ADMIN_TOKEN=ADMIN, DATABASE_URL=self.database_url)
        with open(f"server-{self.port}.log", "a") as log:
            self.process = subprocess.Popen([os.environ["PROGRAM"]], env=env, stdout=log, stderr=log)

    def wait_until_ready(self):
        for _ in range(600):
            assert self.process.poll() is None, open(f"server-{self.port}.log").read()
            with contextlib.suppress(OSError):
                if self.call(None, "GET", "/healthz")[0] == 200:
                    return
            time.sleep(0.1)
        raise AssertionError("the server didn't start")

    def kill(self):
        self.process.kill()
        self.process.wait()

    def call(self, token, method, path, body=None):
        """Returns the status, and the JSON of the reply."""
        headers = {"content-type": "application/json"}
        if token:
            headers["authorization"] = f"Bearer {token}"
        sent = None if body is None else json.dumps(body, separators=(",", ":"))
        with contextlib.closing(http.client.HTTPConnection("127.0.0.1", self.port, timeout=90)) as link:
            link.request(method, path, sent, headers)
            reply = link.getresponse()
            content = reply.read()
            is_json = "json" in reply.getheader("content-type", "")
            return reply.status, json.loads(content) if is_json else None

    def ok(self, token, method, path, body=None):
        status, reply = self.call(token, method, path, body)
        assert status in (200, 201), (method, path, status, reply)
        return reply

    def everything(self, token, path):
        """Returns the items on every page of a list."""
        page = self.ok(token, "GET", path)
        items = page["items"]
        while page.get("next"):
            page = self.ok(token, "GET", f"{path}?after={page['next']}")
            items += page["items"]
        return items

    def token_for(self, account_id):
        return self.ok(ADMIN, "POST", f"/accounts/{account_id}/token")["token"]

    def add_person(self, path, **fields):
        """Returns the new person's token."""
        return self.token_for(self.ok(ADMIN, "POST", path, fields)["id"])


@contextlib.contextmanager
def servers(count, url_options=""):
    """Runs copies of the program on one database."""
    url = os.environ["DATABASE_URL"]
    if url_options:
        url += ("&" if "?" in url else "?") + url_options
    copies = []
    try:
        for offset in range(count):
            copies.append(Server(int(os.environ["PORT"]) + offset, url))
        for server in copies:
            server.wait_until_ready()
        yield copies
    finally:
        for server in copies:
            server.kill()
