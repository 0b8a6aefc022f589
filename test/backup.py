#!/usr/bin/env python3
"""Damages the stored snapshots, and recovers them by running README.md's commands just as they're shown."""
import os
import pathlib
import subprocess
import sys
import tempfile

sys.path.insert(0, os.path.join(os.path.dirname(os.path.abspath(__file__)), "support"))
from service import DAY, LOGIN, Call, Service, snapshot_of

README = (pathlib.Path(__file__).resolve().parent.parent / "README.md").read_text()
COUNT = 200_000  # enough that some have moved from the journal to a table's file
REPLACE_OLGA = {"ADMIN_NAME": "pavel", "REMOVE_ADMIN": "olga"}


def run_steps(heading, **settings):
    commands = README.split(f"### {heading}\n")[1].split("```sh\n")[1].split("```")[0]
    subprocess.run(["sh", "-c", commands], env=os.environ | settings, check=True)


def stop():
    service.process.terminate()
    assert service.process.wait(30) == 0


def start(**settings):
    service.settings = {"DATA": "data", "STET_MEMORY": "128M"} | settings
    service.start()


def flip_a_bit():
    table = max(pathlib.Path("data").rglob("*.table"), key=os.path.getsize)
    contents = bytearray(table.read_bytes())
    contents[len(contents) // 2] ^= 1
    table.write_bytes(contents)


def login_status(name):
    return Call("POST", "/login", body=LOGIN | {"name": name}).status()


def report_on_everything(key):
    return service.report(key, 0, 400 * DAY, "1d")


with tempfile.TemporaryDirectory() as folder:
    os.chdir(folder)
    os.environ.pop("DATA", None)
    with Service(DATA="data", STET_MEMORY="128M") as service:
        scraper = service.new_key("scraper")
        dashboard = service.create_key("dashboard")
        service.post_snapshots(scraper, [snapshot_of("web", n, n, n // 3) for n in range(COUNT)])
        backed_up = service.histories(dashboard["key"], ["web"], 0, 3 * DAY, "1m").json()
        stop()
        run_steps("Backing up")
        [backup] = pathlib.Path().glob("backup-*")

        start()
        later = {"snapshots": [snapshot_of("web", COUNT, COUNT, COUNT // 3)]}
        Call("POST", "/snapshots", scraper, later).json()
        assert Call("DELETE", f"/keys/{dashboard['id']}", service.log_in()).status() == 204
        assert report_on_everything(dashboard["key"]).status() == 401
        reader = service.new_key("dashboard")
        stop()

        flip_a_bit()
        start(**REPLACE_OLGA)
        assert report_on_everything(reader).json(500)["error"] == "damaged"
        assert (login_status("olga"), login_status("pavel")) == (401, 200)
        stop()

        # The revoked key and the removed operator are back, and the later snapshot is lost.
        run_steps("Restoring", BACKUP=str(backup))
        start()
        assert service.histories(dashboard["key"], ["web"], 0, 3 * DAY, "1m").json() == backed_up
        assert report_on_everything(dashboard["key"]).status() == 200
        assert (login_status("olga"), login_status("pavel")) == (200, 401)
        assert Call("POST", "/snapshots", scraper, later).json()["stored"] == 1
        stop()

        start(**REPLACE_OLGA)
        assert (login_status("olga"), login_status("pavel")) == (401, 200)
