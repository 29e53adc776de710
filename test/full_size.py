#!/usr/bin/env python3
"""Runs the built server at full size, and then has callers race each other.

The first checks store decades of made-up weather, make the largest uploads and searches, and print
how long each took. YEARS and MINUTE_DAYS set how much is stored. The most that matters is 126 and
500.

The races have time limits, which go by the real clock, so a very overloaded machine can fail them:
- A station that never stops uploading has to be shut out before it gives up, after 20 s.
- While a station sends one day in 32 orders at once, another station's upload and the replacement
  of its token each have to take under 2 s.
- So does each of four uploads of one day that the owner sends at once, from opposite ends.
"""
import itertools
import json
import math
import os
import random
import subprocess
import time
import urllib.error
import urllib.parse
import urllib.request
from concurrent.futures import ThreadPoolExecutor
from datetime import datetime, timedelta, timezone

YEARS = int(os.environ.get("YEARS", 20))
MINUTE_DAYS = int(os.environ.get("MINUTE_DAYS", 20))
OWNER = "the owner's token for this script"
BATCH = 10_000
MIDNIGHT = datetime(2026, 11, 1, tzinfo=timezone.utc)
PROMPT_SECONDS = 2
GIVE_UP_SECONDS = 20


# Calling the server


def exchange(path, body, token):
    request = urllib.request.Request(
        os.environ["URL"] + path,
        data=None if body is None else body.encode(),
        headers={"Authorization": f"Bearer {token}", "Content-Type": "application/json"},
    )
    try:
        reply = urllib.request.urlopen(request, timeout=60)
    except urllib.error.HTTPError as refusal:
        reply = refusal
    return reply.status, reply.read()


def call(path, body=None, token=OWNER, status=200):
    found, text = exchange(path, None if body is None else json.dumps(body), token)
    assert found == status, (path, found, text[:300])
    return json.loads(text)


def register(name):
    """Returns a new station's path and token."""
    station = call("/stations", {"name": name, "time_zone": "UTC"}, status=201)
    return f"/stations/{station['id']}", station["token"]


def replace_token(path):
    call(f"{path}/token", {}, status=201)


def all_days(path):
    page = call(f"{path}/days")
    days = page["items"]
    while page.get("next"):
        page = call(f"{path}/days?after={urllib.parse.quote(page['next'])}")
        days += page["items"]
    return days


def timed(what, action, limit=None):
    """Checks that the action takes under `limit` seconds, or with no limit, prints its time."""
    began = time.monotonic()
    result = action()
    took = time.monotonic() - began
    if limit is None:
        print(f"{what}: {took:.2f} s")
    else:
        assert took < limit, f"{what} took {took:.2f} s"
    return result


# Readings


def made_up_weather(count, minutes):
    rng = random.Random(1)
    warmth = pressure = wind = 0
    for left in reversed(range(count)):
        at = MIDNIGHT - timedelta(minutes=left * minutes)
        warmth = warmth * 0.99 + rng.gauss(0, 0.5)
        pressure = pressure * 0.99 + rng.gauss(0, 1.2)
        wind = wind * 0.98 + rng.gauss(0, 14)
        season = -10 * math.cos(at.timetuple().tm_yday / 365 * math.tau)
        yield {
            "at": at.isoformat(),
            "temperature_c": 11 + season - 4 * math.cos(at.hour / 24 * math.tau) + warmth,
            "pressure_hpa": 1013 + pressure,
            "wind_deg": (330 + wind) % 360,
            "rain_mm": rng.randrange(4) * 0.254 if pressure < -9 else 0,
        }


def ordinary_minutes(date):
    began = datetime.fromisoformat(f"{date}T00:00:00+00:00")
    values = {"temperature_c": 10, "pressure_hpa": 1012, "wind_deg": 90, "rain_mm": 0}
    return [{"at": (began + timedelta(minutes=n + 1)).isoformat(), **values} for n in range(1440)]


# Full size


def add_station(name, count, minutes):
    """Registers a station and uploads its history, three batches at a time."""
    path, token = register(name)
    readings = list(made_up_weather(count, minutes))

    def send(start):
        body = {"interval_minutes": minutes, "readings": readings[start : start + BATCH]}
        return call(f"{path}/readings", body, token)["readings"]

    with ThreadPoolExecutor(3) as pool:
        assert sum(pool.map(send, range(0, count, BATCH))) == count
    return path


def check_report(report):
    dates = [day["date"] for day in report["period"]]
    dates += [day["date"] for match in report["matches"] for day in match["days"]]
    assert len(dates) == len(set(dates))
    for counts in report["followed_by"].values():
        assert sum(counts.values()) == len(report["matches"]) > 0
    assert report["outlook"][-1]["matches"] == report["followed_by"]
    for entry in report["outlook"]:
        for counts in entry["season"].values():
            assert sum(counts.values()) == report["stretches_searched"]


def check_searches():
    path = timed(f"{YEARS} years of hours", lambda: add_station("yard", YEARS * 365 * 24, 60))
    search = f"{path}/matches?until=2026-10-31"
    usual = timed("a usual search", lambda: call(search))
    check_report(usual)
    print(len(usual["matches"]), "matches, followed by", usual["followed_by"])

    widest = f"{search}&days=31&season_days=90&after_days=31&agreement=1&limit=100"
    report = timed("the widest search", lambda: call(widest))
    check_report(report)
    assert report["stretches_with_gaps"] == 30  # Those that start before the record and end in it.
    assert [entry["within_days"] for entry in report["outlook"]] == list(range(1, 32))


def check_uploads():
    count = MINUTE_DAYS * 1440
    path = timed(f"{MINUTE_DAYS} days of minutes", lambda: add_station("roof", count, 1))

    # Each of these has a whole day summed up again.
    ends = [{"at": (MIDNIGHT - timedelta(days=day)).isoformat()} for day in range(MINUTE_DAYS)]
    body = {"interval_minutes": 1, "readings": ends}
    assert timed("a change to each", lambda: call(f"{path}/readings", body))["days"] == MINUTE_DAYS
    assert {day["weather"]["rain_mm"] for day in call(f"{path}/days")["items"]} == {None}
    reply = timed("the same with summaries", lambda: call(f"{path}/readings?summaries=true", body))
    assert reply["summaries"] == all_days(path)

    too_many = {"interval_minutes": 1, "readings": list(made_up_weather(BATCH + 1, 1))}
    assert call(f"{path}/readings", too_many, status=400)["field"] == "readings"


def check_resending():
    """Has a station send the largest upload again, with half of its times already stored."""
    path, token = register("archive")
    uploads = f"{path}/readings"
    times = [MIDNIGHT - timedelta(days=day, hours=hour) for day in range(500) for hour in range(20)]
    readings = [{"at": at.isoformat(), "rain_mm": 1} for at in times]
    call(uploads, {"interval_minutes": 60, "readings": readings[: BATCH // 2]}, token)

    body = {"interval_minutes": 60, "readings": readings}
    for saved, days in [(BATCH // 2, 250), (0, 0)]:
        reply = timed("resending an archive", lambda: call(uploads, body, token))
        assert reply == {"readings": saved, "days": days, "skipped": BATCH - saved}, reply

    reply = timed("the owner's, with summaries", lambda: call(f"{uploads}?summaries=true", body))
    assert len(reply["summaries"]) == 500
    assert reply["summaries"] == all_days(path)


# Races


def upload_until_refused(path, token, bodies, began):
    """Returns the refusal's status, or 200 if the bodies or the time ran out first."""
    for body in bodies:
        status, _ = exchange(f"{path}/readings", body, token)
        if status != 200 or time.monotonic() > began + GIVE_UP_SECONDS:
            break
    return status


def check_shutting_out(senders=12):
    """Replaces the token of a station that always has several uploads under way."""
    path, token = register("stolen")
    began = time.monotonic()

    # Filling in a template is far quicker than encoding each body. Senders that paused for that
    # could leave a moment with no upload under way, and the replacement would get through by luck.
    hours = [datetime(2001, 3, 1) + timedelta(hours=hour) for hour in range(2000)]
    readings = [{"at": hour.strftime("YEAR-%m-%dT%H:MINUTE:00Z")} for hour in hours]
    template = json.dumps({"interval_minutes": 1, "readings": readings})

    # Each sender has ten years of its own, so that their uploads don't conflict. Each body has a
    # new year or minute, since old times that are already stored would just be skipped.
    def send(sender):
        years = range(1901 + sender * 10, 1911 + sender * 10)
        bodies = (
            template.replace("YEAR", str(year)).replace("MINUTE", f"{minute:02}")
            for minute in range(1, 60)
            for year in years
        )
        return upload_until_refused(path, token, bodies, began)

    with ThreadPoolExecutor(senders) as pool:
        endings = pool.map(send, range(senders))
        time.sleep(1)
        timed("replacing a busy station's token", lambda: replace_token(path))
        statuses = set(endings)
    assert statuses == {401}, statuses


def check_shuffled_uploads(date, senders=32):
    """Has a station send one day in many orders, while another uploads and it's then shut out."""
    path, token = register(f"shuffled {date}")
    other_path, other_token = register(f"beside {date}")
    readings = ordinary_minutes(date)
    single = {"interval_minutes": 1, "readings": readings[:1]}
    began = time.monotonic()

    def send(sender):
        shuffled = random.Random(sender).sample(readings, len(readings))
        body = json.dumps({"interval_minutes": 1, "readings": shuffled})
        return upload_until_refused(path, token, itertools.repeat(body), began)

    def send_from_other():
        call(f"{other_path}/readings", single, other_token)

    with ThreadPoolExecutor(senders) as pool:
        endings = pool.map(send, range(senders))
        while time.monotonic() < began + 3:
            timed("another station", send_from_other, PROMPT_SECONDS)
            time.sleep(0.1)
        timed("replacing the token", lambda: replace_token(path), PROMPT_SECONDS)
        statuses = set(endings)
    assert statuses == {401}, statuses


def check_opposite_uploads():
    """Has the owner send one day four times at once, twice from each end."""
    readings = ordinary_minutes("2025-10-20")
    for number in range(10):
        path, _ = register(f"opposite {number}")

        def send(step):
            body = {"interval_minutes": 1, "readings": readings[::step]}
            timed("one of four uploads", lambda: call(f"{path}/readings", body), PROMPT_SECONDS)

        with ThreadPoolExecutor(4) as pool:
            list(pool.map(send, [1, -1, 1, -1]))
        assert [day["weather"]["temperature_c"] for day in all_days(path)] == [10]


# Running them


def wait_until_up(server):
    for _ in range(600):
        assert server.poll() is None, "the server stopped"
        try:
            return urllib.request.urlopen(os.environ["URL"] + "/healthz", timeout=5).close()
        except OSError:
            time.sleep(0.1)
    raise TimeoutError("the server didn't start")


with subprocess.Popen([os.environ["PROGRAM"]], env={**os.environ, "OWNER_TOKEN": OWNER}) as server:
    try:
        wait_until_up(server)
        check_searches()
        check_uploads()
        check_resending()
        check_shutting_out()
        check_shuffled_uploads(datetime.now(timezone.utc).date() - timedelta(days=2))  # Replaced.
        check_shuffled_uploads("2025-10-20")  # Skipped.
        check_opposite_uploads()
    finally:
        server.terminate()
