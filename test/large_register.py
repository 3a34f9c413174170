#!/usr/bin/env python3
"""Fills the built server with six years of weekly releases, corrects them all, kills it, and reads them back.

It then uses a correction of each kind of data in a draft, and one of the oldest release in another.
"""
import contextlib
import http.cookiejar
import json
import os
import subprocess
import time
import urllib.request
import uuid

KINDS, FORMATS, RELEASES = 15, 10, 300
CORRECTED = {"writes": {"format": "v0"}, "reads": ["v0"]}
URL = os.environ["URL"].rstrip("/")
MANAGER = {"email": "manager@example.com", "password": uuid.uuid4().hex}
browser = urllib.request.build_opener(urllib.request.HTTPCookieProcessor(http.cookiejar.CookieJar()))


def call(export, **arguments):
    headers = {"content-type": "application/json", "origin": URL, "idempotency-key": uuid.uuid4().hex}
    request = urllib.request.Request(f"{URL}/_calls/{export}", json.dumps(arguments).encode(), headers)
    try:
        return json.load(browser.open(request, timeout=30))
    except urllib.error.HTTPError as refusal:
        raise SystemExit(f"{export} got {refusal.code}: {refusal.read()}")


@contextlib.contextmanager
def running_server():
    settings = {"ADMIN_EMAIL": MANAGER["email"], "ADMIN_PASSWORD": MANAGER["password"], "DATA": "data"}
    with open("server.log", "a") as log:
        server = subprocess.Popen([os.environ["PROGRAM"]], env=os.environ | settings, stdout=log, stderr=log)
    try:
        wait_until_serving()
        yield
    finally:
        server.kill()
        server.wait()


def wait_until_serving():
    for _ in range(300):
        with contextlib.suppress(OSError):
            return browser.open(f"{URL}/healthz", timeout=5).close()
        time.sleep(0.1)
    raise SystemExit("the server didn't start:\n" + open("server.log").read())


def add_kind(number):
    kind_id = call("kinds/add", name=f"Kind {number}", description="")
    for format_number in range(FORMATS):
        call("formats/add", kind_id=kind_id, name=f"v{format_number}", description="")
    return kind_id


def add_releases(kind_ids):
    """Every thirtieth release takes up new formats, which leaves it no way back."""
    release_id, declared, ways_back = None, {"writes": "blank", "reads": []}, []
    for number in range(RELEASES):
        version, way_back = f"1.{number}", f"1.{number - 1}"
        release_id = call("releases/add", version=version, summary="", copy_of=release_id)
        era, place = divmod(number, RELEASES // FORMATS)
        if place == 0:
            newer = {"writes": {"format": f"v{era}"}, "reads": [f"v{n}" for n in range(era + 1)]}
            change = {"was": declared, "now": newer}
            for kind_id in kind_ids:
                call("declarations/set", release_id=release_id, kind_id=kind_id, change=change)
            declared, way_back = newer, None

        # The server refuses this unless it finds the same way back.
        review = {
            "version": version,
            "summary": "",
            "declarations": [{"name": f"Kind {n}", "declaration": declared} for n in range(KINDS)],
            "approved_count": number,
            "decision_count": 0,
            "way_back": way_back,
        }
        call("approvals/approve", id=release_id, seen=review, note="It's worth it.")
        ways_back.append(way_back)
    return ways_back


def timed(export, **arguments):
    started = time.monotonic()
    reply = call(export, **arguments)
    print(f"{export} took {time.monotonic() - started:.2f} s")
    return reply


def correct_overlooked_kind(ways_back):
    """The new kind takes away every way back, and one correction gives them all back."""
    kind_id = add_kind(KINDS)
    releases = call("overview/get")["register"]["releases"]
    ends = {"first_id": releases[-1]["id"], "last_id": releases[0]["id"]}
    correction_id = timed("corrections/propose", **ends, kind_id=kind_id, declaration=CORRECTED, reason="Overlooked.")

    # The server refuses each decision unless it finds the same effects.
    versions = [release["version"] for release in releases]
    effects = {
        "kind_name": f"Kind {KINDS}",
        "covered": [{"version": version, "declaration": {"writes": "blank", "reads": []}} for version in versions],
        "changes": [{"version": version, "now": now} for version, now in zip(versions, reversed(ways_back)) if now],
    }
    timed("acceptances/accept", id=correction_id, seen=effects)
    effects = {"changes": [{"version": versions[0], "was": versions[1], "now": versions[2]}], "earlier_steps": 0}
    timed("withdrawals/decide", id=releases[1]["id"], action="withdraw", seen=effects, reason="It crashes.")
    return kind_id


def catch_up_a_copy():
    """A copy of the newest release falls behind on every kind, and is approved with the corrections."""
    register = call("overview/get")["register"]
    newest, version = register["releases"][0], "2.0"
    draft_id = call("releases/add", version=version, summary="", copy_of=newest["id"])
    lags = []
    for kind in register["kinds"]:
        says = newest["declarations"][kind["id"]]
        counts = {"writes": says["writes"], "reads": [says["writes"]["format"]] if says != CORRECTED else ["v0", "v1"]}
        ends = {"first_id": newest["id"], "last_id": newest["id"]}
        correction_id = call("corrections/propose", **ends, kind_id=kind["id"], declaration=counts, reason="We tried it.")
        covered = [{"version": newest["version"], "declaration": says}]
        call("acceptances/accept", id=correction_id, seen={"kind_name": kind["name"], "covered": covered, "changes": []})
        lags.append(
            {
                "kind_id": kind["id"],
                "kind_name": kind["name"],
                "version": newest["version"],
                "says": says,
                "counts": counts,
                "is_silence": False,
            }
        )

    timed("declarations/use_correction", release_id=draft_id, seen=lags[0])
    review = {
        "version": version,
        "summary": "",
        "declarations": [{"name": lag["kind_name"], "declaration": lag["counts"]} for lag in lags],
        "approved_count": RELEASES,
        "decision_count": register["decision_count"] + len(lags),
        "way_back": newest["version"],
    }
    timed("approvals/approve", id=draft_id, seen=review, note="", ticked=lags[1:])
    approved = call("overview/get")["register"]["releases"][0]
    assert approved["approval"] and approved["declarations"] == {lag["kind_id"]: lag["counts"] for lag in lags}


def catch_up_with_the_oldest():
    """Only the oldest release once said what the draft does, so the search goes back through them all."""
    kind_id, version = add_kind(KINDS + 1), "3.0"
    releases = call("overview/get")["register"]["releases"]
    blank, mistake = {"writes": "blank", "reads": []}, {"writes": {"format": "v1"}, "reads": ["v1"]}
    oldest = releases[-1]

    def correct(last, declaration, covered):
        ends = {"first_id": oldest["id"], "last_id": last["id"]}
        correction_id = call("corrections/propose", **ends, kind_id=kind_id, declaration=declaration, reason="We tried it.")
        call("acceptances/accept", id=correction_id, seen={"kind_name": f"Kind {KINDS + 1}", "covered": covered, "changes": []})

    # What they write stays blank, so that no way back changes.
    counts = {"writes": "blank", "reads": ["v0"]}
    correct(oldest, mistake, [{"version": oldest["version"], "declaration": blank}])
    covered = [{"version": it["version"], "declaration": mistake if it is oldest else blank} for it in releases]
    correct(releases[0], counts, covered)

    draft_id = call("releases/add", version=version, summary="", copy_of=releases[0]["id"])
    call("declarations/set", release_id=draft_id, kind_id=kind_id, change={"was": counts, "now": mistake})
    lag = {"kind_id": kind_id, "kind_name": f"Kind {KINDS + 1}", "version": oldest["version"], "is_silence": False}
    timed("declarations/use_correction", release_id=draft_id, seen=lag | {"says": mistake, "counts": counts})
    assert call("overview/get")["register"]["releases"][0]["declarations"][kind_id] == counts


with running_server():
    call("account/sign_in", **MANAGER)
    expected = add_releases([add_kind(number) for number in range(KINDS)])
    overlooked_id = correct_overlooked_kind(expected)

with running_server():
    register = timed("overview/get")["register"]
    releases = register["releases"]
    assert all(release["declarations"][overlooked_id] == CORRECTED for release in releases)
    assert len(register["frozen"]) == RELEASES and list(register["withdrawals"]) == [releases[1]["id"]]
    assert [release["approval"].get("way_back") for release in reversed(releases)] == expected
    catch_up_a_copy()
    catch_up_with_the_oldest()
