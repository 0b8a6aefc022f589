"""Starts the built server, and calls it. PROGRAM is its path, and PORT is a free port."""
import contextlib
import datetime
import gzip
import http.client
import json
import os
import subprocess
import tempfile
import time
import urllib.parse
import urllib.request

START = datetime.datetime(2024, 1, 1, tzinfo=datetime.timezone.utc)
DAY = 86_400
LOGIN = {"name": "olga", "password": "a long password"}


def at(seconds):
    return (START + datetime.timedelta(seconds=seconds)).isoformat()


@contextlib.contextmanager
def timed(what):
    began = time.monotonic()
    yield
    print(f"{what}: {time.monotonic() - began:.2f} s", flush=True)


class Service:
    def __init__(self, **settings):
        self.settings = settings

    def __enter__(self):
        self.data = tempfile.TemporaryDirectory()
        self.start()
        return self

    def __exit__(self, *_):
        self.kill()
        self.data.cleanup()

    def start(self):
        settings = {"DATA": self.data.name, "ADMIN_NAME": LOGIN["name"], "ADMIN_PASSWORD": LOGIN["password"]}
        env = os.environ | settings | self.settings
        self.process = subprocess.Popen([os.environ["PROGRAM"]], env=env, stdout=subprocess.PIPE)
        assert self.process.stdout.readline(), "the server didn't start"

    def kill(self):
        self.process.kill()
        self.process.wait()

    def send(self, path, token, body, method="POST"):
        """Sends a request, and returns its connection with the response unread."""
        connection = http.client.HTTPConnection("127.0.0.1", os.environ["PORT"], timeout=330)
        headers = {"content-type": "application/json"} | ({"authorization": f"Bearer {token}"} if token else {})
        connection.request(method, path, None if body is None else json.dumps(body, separators=(",", ":")), headers)
        return connection

    def begin_body(self, path, token, start=b" ", stated_size=None):
        """Sends the start of a body, in chunks unless it has a stated size, and returns its connection."""
        connection = http.client.HTTPConnection("127.0.0.1", os.environ["PORT"], timeout=330)
        connection.putrequest("POST", path)
        connection.putheader("authorization", f"Bearer {token}")
        connection.putheader(*(("content-length", stated_size) if stated_size else ("transfer-encoding", "chunked")))
        connection.endheaders(start if stated_size else b"%x\r\n%s\r\n" % (len(start), start))
        return connection

    def post_for_bytes(self, path, token, body, in_chunks=False):
        headers = {"content-type": "application/json", "accept-encoding": "gzip"}
        if token:
            headers["authorization"] = f"Bearer {token}"
        url = f"http://127.0.0.1:{os.environ['PORT']}{path}"
        data = json.dumps(body).encode()
        if in_chunks:  # A list is sent with no Content-Length.
            data = [data[i:i + 65_536] for i in range(0, len(data), 65_536)]
        with urllib.request.urlopen(urllib.request.Request(url, data, headers), timeout=300) as reply:
            return reply.read()

    def post_snapshots(self, key, snapshots):
        for first in range(0, len(snapshots), 5000):
            self.post("/snapshots", key, {"snapshots": snapshots[first:first + 5000]})

    def post(self, path, token, body):
        return json.loads(self.post_for_bytes(path, token, body))

    def log_in(self):
        return self.post("/login", None, LOGIN)["token"]

    def new_key(self, purpose):
        return self.post("/keys", self.log_in(), {"purpose": purpose, "label": "test"})["key"]

    def histories(self, key, containers, start, end, resolution):
        wanted = {"containers": containers, "from": at(start), "to": at(end), "resolution": resolution}
        with timed(f"{len(containers)} containers over {(end - start) / DAY:g} days at {resolution}"):
            packed = self.post_for_bytes("/histories", key, wanted)
        return json.loads(gzip.decompress(packed))

    def ask_for_histories(self, method, key, containers, start, end, resolution, encoding="identity", in_chunks=False):
        """Sends the request, and returns its connection with the response unread."""
        wanted = {"from": at(start), "to": at(end), "resolution": resolution}
        headers = {"authorization": f"Bearer {key}", "accept-encoding": encoding}
        connection = http.client.HTTPConnection("127.0.0.1", os.environ["PORT"], timeout=330)
        if method == "GET":
            query = urllib.parse.urlencode(wanted | {"container": containers}, doseq=True)
            connection.request("GET", f"/histories?{query}", None, headers)
        else:
            body = json.dumps(wanted | {"containers": containers}).encode()
            connection.request("POST", "/histories", [body[:10], body[10:]] if in_chunks else body, headers)
        return connection

    def ask_for_report(self, key, start, end, resolution, **options):
        """Sends the request, and returns its connection with the response unread."""
        query = urllib.parse.urlencode({"from": at(start), "to": at(end), "resolution": resolution} | options)
        connection = http.client.HTTPConnection("127.0.0.1", os.environ["PORT"], timeout=330)
        connection.request("GET", f"/episodes?{query}", None, {"authorization": f"Bearer {key}", "accept-encoding": "gzip"})
        return connection

    def report_bytes(self, *args, **options):
        with contextlib.closing(self.ask_for_report(*args, **options)) as connection:
            reply = connection.getresponse()
            assert reply.status == 200, reply.read()
            return gzip.decompress(reply.read())

    def report(self, key, start, end, resolution, **options):
        with timed(f"a report over {(end - start) / DAY:g} days at {resolution}"):
            body = self.report_bytes(key, start, end, resolution, **options)
        return json.loads(body)


def snapshot_of(container, second, periods, throttled, usec=0):
    return {"container": container, "at": at(second), "periods": periods, "throttled_periods": throttled, "throttled_usec": usec}


def check_totals(history, expected):
    """Checks that a history adds up to `expected`, and is never throttled for more than it ran."""
    for counter, total in expected.items():
        assert sum(amount or 0 for amount in history[counter]) == total, (history["container"], counter)
    pairs = zip(history["throttled_periods"], history["periods"])
    assert all(throttled <= periods for throttled, periods in pairs if periods is not None)
