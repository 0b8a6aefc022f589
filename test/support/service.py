"""Starts the built server, and calls it. PROGRAM is its path, and PORT is a free port.

Every request is a Call. `Service.histories` and `Service.report` start one for those routes, and a
script makes its own for any other.
"""
import contextlib
import dataclasses
import datetime
import gzip
import http.client
import json
import os
import select
import subprocess
import tempfile
import time
import urllib.parse

START = datetime.datetime(2024, 1, 1, tzinfo=datetime.timezone.utc)
DAY = 86_400
TIMEOUT = 330  # seconds, which outlasts a queue's five minutes
LOGIN = {"name": "olga", "password": "a long password"}


def at(seconds):
    return (START + datetime.timedelta(seconds=seconds)).isoformat()


@contextlib.contextmanager
def timed(what):
    began = time.monotonic()
    yield
    print(f"{what}: {time.monotonic() - began:.2f} s", flush=True)


@dataclasses.dataclass
class Unfinished:
    """A body that stops after some spaces. It's sent in chunks, unless it states a size."""
    spaces: int = 1
    stated_size: int | None = None


class Call:
    """Sends a request on a connection of its own, and leaves the response unread until it's asked for.

    The body is None, a value to send as JSON, or an Unfinished.
    """

    def __init__(self, method, path, token=None, body=None, accepts_gzip=False, in_chunks=False, timeout=TIMEOUT):
        self.accepts_gzip = accepts_gzip
        self.connection = http.client.HTTPConnection("127.0.0.1", os.environ["PORT"], timeout=timeout)
        headers = {"accept-encoding": "gzip" if accepts_gzip else "identity"}
        if token:
            headers["authorization"] = f"Bearer {token}"
        data, framing = encode(body, in_chunks)
        self.connection.request(method, path, data, headers | framing)

    def send_chunk(self, data):
        self.connection.send(chunk_of(data))

    def has_answer(self):
        return bool(select.select([self.connection.sock], [], [], 0)[0])

    def status(self):
        with contextlib.closing(self.connection):
            return self.connection.getresponse().status

    def read(self, status=200):
        """Checks the response's status, and returns its body, decompressed."""
        with contextlib.closing(self.connection):
            reply = self.connection.getresponse()
            body = reply.read()
        assert reply.status == status, (reply.status, body)
        return gzip.decompress(body) if self.accepts_gzip and status == 200 else body

    def json(self, status=200):
        return json.loads(self.read(status))

    def hang_up(self):
        self.connection.close()


def encode(body, in_chunks):
    """Returns the bytes to send for a body, and the headers that describe them."""
    if body is None:
        return None, {}

    chunked = {"transfer-encoding": "chunked"}
    if isinstance(body, Unfinished):
        start = b" " * body.spaces
        return (start, {"content-length": body.stated_size}) if body.stated_size else (chunk_of(start), chunked)

    data, headers = json.dumps(body, separators=(",", ":")).encode(), {"content-type": "application/json"}
    if not in_chunks:
        return data, headers

    # The first is short, so that even a small body takes several. An empty one ends them.
    pieces = [data[:10], *(data[i:i + 65_536] for i in range(10, len(data), 65_536)), b""]
    return b"".join(map(chunk_of, pieces)), headers | chunked


def chunk_of(data):
    return b"%x\r\n%s\r\n" % (len(data), data)


class Service:
    def __init__(self, **settings):
        self.settings = settings

    def __enter__(self):
        self.data = tempfile.TemporaryDirectory()
        self.start()
        return self

    def __exit__(self, *_):
        self.kill()
        self.data.cleanup()

    def start(self):
        settings = {"DATA": self.data.name, "ADMIN_NAME": LOGIN["name"], "ADMIN_PASSWORD": LOGIN["password"]}
        env = os.environ | settings | self.settings
        self.process = subprocess.Popen([os.environ["PROGRAM"]], env=env, stdout=subprocess.PIPE)
        assert self.process.stdout.readline(), "the server didn't start"

    def kill(self):
        self.process.kill()
        self.process.wait()

    def log_in(self):
        return Call("POST", "/login", body=LOGIN).json()["token"]

    def create_key(self, purpose):
        return Call("POST", "/keys", self.log_in(), {"purpose": purpose, "label": "test"}).json(201)

    def new_key(self, purpose):
        return self.create_key(purpose)["key"]

    def post_snapshots(self, key, snapshots):
        """Stores any number of them, in as many batches as that takes."""
        for first in range(0, len(snapshots), 5000):
            Call("POST", "/snapshots", key, {"snapshots": snapshots[first:first + 5000]}).json()

    def histories(self, key, containers, start, end, resolution, method="POST", accepts_gzip=True, **how):
        """Starts a Call for histories. `how` has any more of its arguments."""
        wanted = {"from": at(start), "to": at(end), "resolution": resolution}
        if method == "GET":
            path, body = "/histories?" + urllib.parse.urlencode(wanted | {"container": containers}, doseq=True), None
        else:
            path, body = "/histories", wanted | {"containers": containers}
        return Call(method, path, key, body, accepts_gzip, **how)

    def report(self, key, start, end, resolution, timeout=TIMEOUT, **options):
        """Starts a Call for a report. `options` has any more of its parameters."""
        query = urllib.parse.urlencode({"from": at(start), "to": at(end), "resolution": resolution} | options)
        return Call("GET", f"/episodes?{query}", key, accepts_gzip=True, timeout=timeout)


def snapshot_of(container, second, periods, throttled, usec=0):
    return {"container": container, "at": at(second), "periods": periods, "throttled_periods": throttled, "throttled_usec": usec}


def check_totals(history, expected):
    """Checks that a history adds up to `expected`, and is never throttled for more than it ran."""
    for counter, total in expected.items():
        assert sum(amount or 0 for amount in history[counter]) == total, (history["container"], counter)
    pairs = zip(history["throttled_periods"], history["periods"])
    assert all(throttled <= periods for throttled, periods in pairs if periods is not None)
