#!/usr/bin/env python3
"""Runs the longest season there can be through the built server, with many dealers at once.

Every dealer tries for every night of the first month, and the rest are claimed by those who still
owe. The server is then killed and started again, and its figures are compared with ones that are
worked out here. A second season is dealt in turns, from lists that have every night, once
each dealer has been reminded of theirs. Last, the dealer who owes the most is disabled.
"""
import datetime
import http.client
import json
import os
import re
import socket
import subprocess
import tempfile
import time
from concurrent.futures import ThreadPoolExecutor
from fractions import Fraction
from pathlib import Path

DEALERS, NIGHTS, CONTESTED, POINTS, BASE = 30, 366, 30, 1000, 1000
PASSWORD = "a-long-password"
FIRST_NIGHT = datetime.date.today() + datetime.timedelta(days=30)
DATES = [str(FIRST_NIGHT + datetime.timedelta(days=n)) for n in range(NIGHTS)]


def wait_for(look):
    deadline = time.monotonic() + 60
    while not (found := look()):
        assert time.monotonic() < deadline, "the server took too long"
        time.sleep(0.05)
    return found


class Server:
    def __init__(self, folder):
        self.folder, self.log = folder, folder / "log"
        self.port = int(os.environ["PORT"])

    def start(self):
        settings = {
            "PORT": str(self.port),
            "DATA": str(self.folder / "data"),
            "SMTP": "log",
            "ADMIN_EMAIL": "cora@example.com",
            "ADMIN_PASSWORD": PASSWORD,
        }
        with self.log.open("a") as log:
            self.process = subprocess.Popen([os.environ["PROGRAM"]], env=settings, stdout=log, stderr=log)
        wait_for(self.is_listening)

    def is_listening(self):
        with socket.socket() as probe:
            return probe.connect_ex(("127.0.0.1", self.port)) == 0

    def kill(self):
        self.process.kill()
        self.process.wait()

    def invitation_codes(self):
        """With SMTP set to log, the server prints each mail."""
        return re.findall(r"/reset#([\w-]+)", self.log.read_text())


class Client:
    def __init__(self, server):
        self.port, self.cookie = server.port, ""

    def post(self, export, **arguments):
        connection = http.client.HTTPConnection("127.0.0.1", self.port, timeout=60)
        headers = {"content-type": "application/json", "cookie": self.cookie}
        connection.request("POST", f"/_calls/{export}", json.dumps(arguments), headers)
        reply = connection.getresponse()
        self.cookie = (reply.getheader("set-cookie") or self.cookie).split(";")[0]
        return reply.status, json.loads(reply.read())

    def call(self, export, **arguments):
        status, result = self.post(export, **arguments)
        assert status == 200, (export, status, result)
        return result


def signed_in(server, name):
    client = Client(server)
    client.call("account/sign_in", email=f"{name}@example.com", password=PASSWORD)
    return client


def add_dealers(server, cora):
    names = [f"dealer{n:02}" for n in range(DEALERS)]
    for name in names:
        cora.call("people/invite", name=name, email=f"{name}@example.com", role="dealer")
    wait_for(lambda: len(server.invitation_codes()) == DEALERS)
    for code in server.invitation_codes():
        Client(server).call("reset/set_password", code=code, password=PASSWORD)
    return [signed_in(server, name) for name in names]


def open_season(cora, sold):
    terms = {"first_night": DATES[0], "last_night": DATES[-1], "zone": "UTC", "points": POINTS, "base_credit": BASE}
    season = cora.call("seasons/create", details={"name": "All year", "note": "", "terms": terms})
    lines = cora.call("sales/lines", season_id=season)
    assert lines[0]["name"] == "Coordinator" and len(lines) == DEALERS + 1
    typed = [{**line, "machines": machines} for line, machines in zip(lines[1:], sold)]
    cora.call("sales/save", season_id=season, change={"was": lines, "now": lines[:1] + typed})
    cora.call("seasons/open_scoring", seen=cora.call("seasons/one", id=season)["season"])
    return season, [{"dealer_id": line["dealer_id"], "machines": line["machines"]} for line in typed]


def scores_of(dealer):
    scores = [0] * NIGHTS
    for point in range(POINTS):
        scores[(point * point + dealer * point) % NIGHTS] += 1
    return scores


def largest_remainders(total, sold):
    shares = [total * machines // sum(sold) for machines in sold]
    by_loss = sorted(range(len(sold)), key=lambda n: -(total * sold[n] % sum(sold)))
    for n in by_loss[: total - sum(shares)]:
        shares[n] += 1
    return shares


def claim_all(dealers, season, credits, obligations):
    """Returns the dealer who was told that they got each night."""
    tries = [(night, n) for night in range(CONTESTED) for n in range(DEALERS)]

    def claim(night, n):
        return dealers[n].post("claiming/claim_night", season_id=season, date=DATES[night])

    with ThreadPoolExecutor(8) as pool:
        replies = list(pool.map(claim, *zip(*tries)))
    wins = [attempt for attempt, (status, _) in zip(tries, replies) if status == 200]
    assert [night for night, _ in wins] == list(range(CONTESTED))
    winners = [n for _, n in wins]

    def held_by(n):
        return [credit for credit, winner in zip(credits, winners) if winner == n]

    def still_owes(n):
        return sum(held_by(n)) < obligations[n]

    for (_, n), (status, body) in zip(tries, replies):
        if status != 200 and "claimed that night first" not in body["message"]:
            assert "Your share is covered" in body["message"] and not still_owes(n)

    for night in range(CONTESTED, NIGHTS):
        for n in [(night + step) % DEALERS for step in range(DEALERS)]:
            status, body = claim(night, n)
            if still_owes(n):
                break
            assert status != 200 and "Your share is covered" in body["message"]
        assert status == 200
        winners.append(n)

    # Nobody went past their share by more than one night.
    assert all(sum(sorted(held_by(n))[:-1]) < obligations[n] for n in range(DEALERS))
    return winners


def turns_for(lists, credits, obligations):
    """Returns each turn's night and dealer."""
    left, turns, taken = list(obligations), [], set()
    while True:
        choices = []
        for n, wishes in enumerate(lists):
            night = next((it for it in wishes if it not in taken and credits[it] < 2 * left[n]), None)
            if night is not None:
                choices.append((-Fraction(left[n], obligations[n]), -obligations[n], n, night))
        if not choices:
            return turns
        *_, n, night = min(choices)
        left[n] -= credits[night]
        taken.add(night)
        turns.append((night, n))


def activity(cora, season):
    lines, cursor = [], ""
    while cursor is not None:
        page = cora.call("history/list", season_id=season, cursor=cursor)
        lines, cursor = lines + page["lines"], page.get("next")
    return lines[::-1]


def remind_all(server, cora, season, sales, lists, credits):
    def remind(entry):
        return cora.post("reminders/remind", season_id=season, dealer_id=entry["dealer_id"])[0]

    began = time.monotonic()
    with ThreadPoolExecutor(8) as pool:
        statuses = list(pool.map(remind, [entry for entry in sales for _ in range(2)]))
    print(f"The reminders took {time.monotonic() - began:.3f} s.")
    assert all(sorted(statuses[2 * n : 2 * n + 2]) == [200, 400] for n in range(DEALERS))

    wait_for(lambda: server.log.read_text().count("since this reminder.") == 2 * DEALERS)
    mailed = re.findall(r"Your list so far:(.*?)Total: (\d+) credits", server.log.read_text().replace(",", ""), re.S)
    assert sorted(re.findall(r"(\d+) credits", lines) + [total] for lines, total in mailed) == sorted(
        [str(credits[night]) for night in wishes] + [str(sum(credits))] for wishes in lists
    )


def deal_a_season(server, cora, dealers, ballots, credits):
    sold = [1_000_000 - 30_000 * (n // 2) for n in range(DEALERS)]
    season, sales = open_season(cora, sold)
    for dealer, scores in zip(dealers, ballots):
        dealer.call("scoring/hand_in", season_id=season, change={"was": [None] * NIGHTS, "now": scores})
    cora.call("closing/close", season_id=season, sales=sales, deal_day=str(FIRST_NIGHT - datetime.timedelta(days=1)))
    cora.call("dealing/put_off", season_id=season, deal_day=DATES[0])
    lists = [sorted(range(NIGHTS), key=lambda night: (scores[night], -credits[night])) for scores in ballots]

    def hand_in(dealer, wishes):
        dealer.call("wishes/hand_in", season_id=season, change={"was": [], "now": [DATES[it] for it in wishes]})

    with ThreadPoolExecutor(8) as pool:
        list(pool.map(hand_in, dealers, lists))
    remind_all(server, cora, season, sales, lists, credits)
    began = time.monotonic()
    cora.call("dealing/deal_now", season_id=season)
    print(f"The deal took {time.monotonic() - began:.3f} s.")

    server.kill()
    server.start()
    turns = turns_for(lists, credits, largest_remainders(sum(credits), sold))
    assert len(turns) > NIGHTS - DEALERS
    assert [(line.get("who"), line["night"], line["ending"]) for line in activity(cora, season)] == [
        (None, DATES[night], f" was dealt to dealer{n:02}") for night, n in turns
    ]
    nights = cora.call("nights/list", season_id=season)
    assert {i: night["holder"]["name"] for i, night in enumerate(nights) if "holder" in night} == {
        night: f"dealer{n:02}" for night, n in turns
    }
    assert dealers[0].call("wishes/mine", season_id=season) == [DATES[it] for it in lists[0]]
    return [n for _, n in turns]


def play(server):
    cora = signed_in(server, "cora")
    dealers = add_dealers(server, cora)
    sold = [1_000_000 // (n * n + 1) for n in range(DEALERS)]
    season, sales = open_season(cora, sold)
    ballots = [scores_of(n) for n in range(DEALERS)]
    for dealer, scores in zip(dealers, ballots):
        dealer.call("scoring/hand_in", season_id=season, change={"was": [None] * NIGHTS, "now": scores})
    cora.call("closing/close", season_id=season, sales=sales)
    credits = [BASE + sum(points) for points in zip(*ballots)]
    obligations = largest_remainders(sum(credits), sold)
    winners = claim_all(dealers, season, credits, obligations)

    server.kill()
    server.start()
    nights = cora.call("nights/list", season_id=season)
    assert [night["credit"] for night in nights] == credits
    assert [night["holder"]["name"] for night in nights] == [f"dealer{n:02}" for n in winners]
    standings = cora.call("standings/list", season_id=season)
    for n, (standing, owed) in enumerate(zip(standings, obligations)):
        claimed = sum(credit for credit, winner in zip(credits, winners) if winner == n)
        assert (standing["obligation"], standing["left"]) == (owed, owed - claimed)
    assert len(standings) == DEALERS and sum(standing["left"] for standing in standings) == 0

    dealt_to = deal_a_season(server, cora, dealers, ballots, credits)

    biggest, held = standings[0]["id"], winners.count(0) + dealt_to.count(0)
    assert cora.call("people/nights_to_free", id=biggest) == held
    cora.call("people/disable", id=biggest, told=held)
    cautions = cora.call("closing/cautions", season_id=season)
    assert cautions == {"disabled": [{"id": biggest, "name": "dealer00"}], "has_begun": False}
    assert cora.call("disabled_dealers/list", season_id=season) == cautions["disabled"]
    nights = cora.call("nights/list", season_id=season)
    assert ["holder" not in night for night in nights] == [n == 0 for n in winners]


with tempfile.TemporaryDirectory() as folder:
    server = Server(Path(folder))
    try:
        server.start()
        play(server)
    finally:
        server.kill()
