"""Fills a real server with 300 nests, 3,000 events and 1,500 sponsors, fixes every note,
reads the lists back, and sends them all a mailing."""
import contextlib
import csv
import http.client
import io
import json
import os
import socket
import subprocess
import sys
import tempfile
import time
import uuid
from concurrent.futures import ThreadPoolExecutor

ADMIN = {"email": "admin@example.com", "password": "a-long-password"}
TERM = {"starts": "2020-01-01", "paid_until": "2021-01-01"}


class Client:
    def __init__(self, port):
        self.port, self.cookie = port, ""

    def call(self, export, **arguments):
        headers = {
            "content-type": "application/json",
            "cookie": self.cookie,
            "idempotency-key": uuid.uuid4().hex,
            "origin": f"http://127.0.0.1:{self.port}",
        }
        connection = http.client.HTTPConnection("127.0.0.1", self.port, timeout=60)
        with contextlib.closing(connection):
            connection.request("POST", f"/_calls/{export}", json.dumps(arguments), headers)
            reply = connection.getresponse()
            body = reply.read()
        assert reply.status < 300, (export, reply.status, body)
        self.cookie = reply.getheader("set-cookie", self.cookie).split(";")[0]
        return json.loads(body or "null")

    def sign_in_once_listening(self):
        for _ in range(300):
            try:
                return self.call("account/sign_in", **ADMIN)
            except ConnectionRefusedError:
                time.sleep(0.1)
        sys.exit("The server didn't start.")


@contextlib.contextmanager
def server(data):
    with socket.socket() as probe:
        probe.bind(("127.0.0.1", 0))
        port = probe.getsockname()[1]
    settings = {
        "PORT": str(port),
        "DATA": data,
        "ADMIN_EMAIL": ADMIN["email"],
        "ADMIN_PASSWORD": ADMIN["password"],
    }
    process = subprocess.Popen([sys.argv[1]], env=os.environ | settings, stderr=subprocess.DEVNULL)
    try:
        client = Client(port)
        client.sign_in_once_listening()
        yield client
    finally:
        process.kill()
        process.wait()


def add_nest(admin, number):
    """Adds a nest with ten events and five sponsors. Every tenth nest is lost."""
    nest_id = admin.call("fieldwork/add_nest", nest={"code": f"N{number}", "area": "Cove"})
    for day in range(10, 20):
        kind = "nest_lost" if day == 19 and number % 10 == 0 else "field_note"
        report = {"kind": kind, "date": f"2020-01-{day}", "note": "Seen on the mornig round."}
        event_id = admin.call("fieldwork/enter", nest_id=nest_id, report=report)
        admin.call("fieldwork/fix_note", id=event_id, fixes_seen=0, note="Seen on the morning round.")
    for place in range(5):
        contact = {"name": f"Sponsor {number}.{place}", "email": f"s{number}.{place}@example.com"}
        admin.call("sponsors/add", contact=contact, nest_id=nest_id, term=TERM)


def timed(admin, export, **arguments):
    start = time.monotonic()
    result = admin.call(export, **arguments)
    print(f"{export}: {(time.monotonic() - start) * 1000:.0f} ms")
    return result


def check(admin):
    everyone = timed(admin, "overview/everyone")
    assert [sponsor["urgency"] for sponsor in everyone] == ["loss"] * 150 + ["news"] * 1350
    assert all(sponsor["untold"] == 10 for sponsor in everyone)
    assert timed(admin, "overview/count_with_losses") == 150
    stages = [renewal["sponsored"]["stage"] for renewal in timed(admin, "renewals/due")]
    assert sorted(stages) == ["held"] * 150 + ["ready"] * 1350
    assert len(timed(admin, "nests/list")) == 300


def write_longest_letter(admin):
    """Tells a sponsor of every nest about every event at once, and undoes that. Then it does so
    again, with the nests removed in between, and erases them."""
    first, *rest = [nest["id"] for nest in admin.call("nests/list")]
    patron = admin.call("sponsors/add", contact={"name": "Patron"}, nest_id=first, term=TERM)
    for nest_id in rest:
        admin.call("sponsorships/add", sponsor_id=patron, nest_id=nest_id, term=TERM)

    def untold():
        return [item["id"] for item in admin.call("story/to_tick", sponsor_id=patron)["untold"]]

    letter = {"sponsor_id": patron, "ticked": untold(), "channel": "post", "note": ""}
    letter["ticked_versions"] = admin.call("story/to_tick", sponsor_id=patron)["versions"]
    assert len(letter["ticked"]) == len(letter["ticked_versions"]) == 3000

    def tell_all():
        timed(admin, "letters/mark_told", **letter)
        assert untold() == []
        return admin.call("history/of_sponsor", sponsor_id=patron)[0]["id"]

    timed(admin, "letters/undo", sponsor_id=patron, letter_id=tell_all())
    assert untold() == letter["ticked"]

    letter_id = tell_all()
    for card in admin.call("sponsorships/of_sponsor", sponsor_id=patron):
        admin.call("amendments/remove", seen=card["standing"])
    timed(admin, "letters/undo", sponsor_id=patron, letter_id=letter_id)
    first_loss, *other_losses = untold()
    assert len(other_losses) == 29
    timed(admin, "amendments/waive", sponsor_id=patron, event_id=first_loss, reason="Wrong nest")
    assert untold() == other_losses
    timed(admin, "amendments/erase_sponsor", id=patron)


def prepare_mailing(admin):
    """Prepares a mailing to everyone, drops it, and returns the id of another."""
    everyone = [sponsor["id"] for sponsor in timed(admin, "mailings/audience", chosen="everyone")]
    first = timed(admin, "mailings/prepare", sponsor_ids=everyone, name="A slip")["id"]
    timed(admin, "sending/drop", mailing_id=first, ticked=everyone)
    return admin.call("mailings/prepare", sponsor_ids=everyone, name="Summer news")["id"]


def send_mailing(admin, mailing_id):
    letters = timed(admin, "outbox/one", id=mailing_id)["letters"]
    assert [letter["holds_loss"] for letter in letters] == [True] * 150 + [False] * 1350
    sheet = timed(admin, "outbox/download", id=mailing_id).removeprefix("\ufeff")
    rows = list(csv.DictReader(io.StringIO(sheet, newline="")))
    assert [row["name"] for row in rows] == [letter["name"] for letter in letters]
    for row in rows:
        assert row["letter"].startswith(f"Dear {row['name']},") and row["out_of_date"] == "no"
        assert row["letter"].count("Seen on the morning round.") == 10

    assert len(timed(admin, "overview/at_nest", nest_id=admin.call("nests/list")[0]["id"])) == 5
    ticked = [letter["sponsor_id"] for letter in letters]
    timed(admin, "sending/mark_sent", mailing_id=mailing_id, ticked=ticked, channel="email", note="")
    assert all(sponsor["untold"] == 0 for sponsor in admin.call("overview/everyone"))
    tallies = [(it["waiting"], it["sent"], it["dropped"]) for it in timed(admin, "mailings/list")]
    assert tallies == [(0, 1500, 0), (0, 0, 1500)]


def mail_long_stories(admin, pool):
    """Sends 1,500 sponsors 40 of the longest notes each, which the server's usual limits refuse."""
    nest_id = admin.call("fieldwork/add_nest", nest={"code": "A1", "area": "Cove"})
    for number in range(40):
        report = {"kind": "field_note", "date": "2020-02-01", "note": f"{number:.>1000}"}
        admin.call("fieldwork/enter", nest_id=nest_id, report=report)

    def add_sponsor(number):
        return admin.call("sponsors/add", contact={"name": f"S{number}"}, nest_id=nest_id, term=TERM)

    everyone = list(pool.map(add_sponsor, range(1500)))
    mailing_id = timed(admin, "mailings/prepare", sponsor_ids=everyone, name="A long year")["id"]
    assert timed(admin, "outbox/download", id=mailing_id).count("Dear S") == 1500
    timed(admin, "sending/mark_sent", mailing_id=mailing_id, ticked=everyone, channel="phone", note="")
    assert admin.call("mailings/audience", chosen="everyone") == []


def fix_what_was_told(admin):
    """Fixes one of those notes 20 times, and withdraws it. Everyone is then owed its first words."""
    entry = admin.call("nests/one", id=admin.call("nests/list")[0]["id"])["entries"][0]
    for number in range(20):
        admin.call("fieldwork/fix_note", id=entry["id"], fixes_seen=number, note=f"{number:é>1000}")
    assert timed(admin, "mailings/audience", chosen="everyone") == []
    admin.call("fieldwork/withdraw", id=entry["id"], reason="Wrong nest")
    quoted = [sponsor["lead"]["report"]["note"] for sponsor in timed(admin, "overview/everyone")]
    assert quoted == [entry["report"]["note"]] * 1500


def correct_over_and_over(admin):
    """Corrects another of those notes 200 times, last to a loss from before anyone's start."""
    nest_id = admin.call("nests/list")[0]["id"]
    event_id = admin.call("nests/one", id=nest_id)["entries"][1]["id"]
    for number in range(200):
        kind = "nest_lost" if number % 2 else "field_note"
        report = {"kind": kind, "date": "2019-02-01", "note": f"{number:.>1000}"}
        event_id = admin.call("fieldwork/correct", id=event_id, report=report, reason=f"{number:.>300}")

    everyone = [sponsor["id"] for sponsor in timed(admin, "overview/everyone")]
    mailing_id = timed(admin, "mailings/prepare", sponsor_ids=everyone, name="Sorry")["id"]
    ending = "..199. Our log now says that on February 1, 2019, nest A1 was lost."
    assert timed(admin, "outbox/download", id=mailing_id).count(ending) == 1500
    admin.call("fieldwork/withdraw", id=event_id, reason="Wrong nest")
    flags = [letter["freshness"] for letter in timed(admin, "outbox/one", id=mailing_id)["letters"]]
    assert flags == ["out_of_date"] * 1500


with tempfile.TemporaryDirectory() as folder:
    with server(folder) as admin, ThreadPoolExecutor(8) as pool:
        list(pool.map(lambda number: add_nest(admin, number), range(300)))
        write_longest_letter(admin)
        check(admin)
        mailing_id = prepare_mailing(admin)
    with server(folder) as admin:
        check(admin)
        send_mailing(admin, mailing_id)

with tempfile.TemporaryDirectory() as folder, server(folder) as admin, ThreadPoolExecutor(8) as pool:
    mail_long_stories(admin, pool)
    fix_what_was_told(admin)
    correct_over_and_over(admin)
