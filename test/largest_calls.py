#!/usr/bin/env python3
# Sends the built server the longest text that fits in a request. Other people's calls wait while
# one computes, so each has to be answered or refused promptly.
import http.cookiejar, json, os, subprocess, sys, time, urllib.error, urllib.request, uuid

URL = os.environ["URL"]
ADMIN = {"email": "admin@example.com", "password": "a-password"}
LONG = "é" * 990_000  # A request may have 2 MB.
MAX_SECONDS = 2  # Each takes a few hundredths.

DAYS = {"first": "9000-03-01", "last": "9000-03-02"}
ABSENCE = {"player_id": LONG, "days": DAYS}
WEEK = ["monday", "tuesday", "wednesday", "thursday", "friday", "saturday", "sunday"]
RULES = {"days_to_defend": 7, "time_zone": "UTC", "weekdays": WEEK}
NEWCOMER = {"name": "Ann", "email": "ann@example.com"}

# Every export that takes text, with the status that it should get.
CALLS = [
    ("account/change_password", {"old_password": LONG, "new_password": "a-password"}, 400),
    ("account/change_password", {"old_password": "a-password", "new_password": LONG}, 400),
    ("account/join", {**ADMIN, **NEWCOMER, "name": LONG}, 400),
    ("account/join", {**ADMIN, **NEWCOMER, "email": LONG}, 400),
    ("account/join", {**ADMIN, **NEWCOMER, "password": LONG}, 200),
    ("account/join", {**ADMIN, **NEWCOMER, "code": LONG}, 400),
    ("account/rename", {"name": {"was": "Admin", "now": LONG}}, 400),
    ("account/sign_in", {**ADMIN, "email": LONG}, 400),
    ("account/sign_in", {**ADMIN, "password": LONG}, 400),
    ("belt/name_first_champion", {"player_id": LONG}, 400),
    ("closures/close", {"shutdown": {**DAYS, "name": LONG}}, 400),
    ("closures/end", {"seen": {**DAYS, "name": LONG}}, 400),
    ("holidays/end", {"seen": ABSENCE}, 404),
    ("holidays/excuse", ABSENCE, 400),
    ("house_rules/change", {"choices": {"was": RULES, "now": {**RULES, "time_zone": LONG}}}, 400),
    ("house_rules/change", {"choices": {"was": RULES, "now": {**RULES, "weekdays": ["sunday"] * 190_000}}}, 200),
    ("house_rules/find_time_zones", {"words": LONG}, 200),
    ("line/let_ahead", {"player_id": LONG, "was_warned": False}, 403),
    ("line/remove", {"player_id": LONG}, 403),
    ("news/list", {"before": LONG}, 200),
    ("people/invite", {**NEWCOMER, "role": "player", "name": LONG}, 400),
    ("people/invite", {**NEWCOMER, "role": "player", "email": LONG}, 400),
    ("people/set_disabled", {"id": LONG, "is_disabled": True}, 404),
    ("people/set_role", {"id": LONG, "role": "player"}, 404),
    ("people/withdraw", {"id": LONG}, 404),
    ("requests/approve", {"seen": ABSENCE}, 404),
    ("requests/ask", {"days": DAYS, "reason": LONG}, 400),
    ("requests/decline", {"seen": ABSENCE}, 404),
    ("requests/take_back", {"seen": ABSENCE}, 404),
    ("reset/send_link", {"email": LONG}, 200),
    ("reset/set_password", {"code": LONG, "password": "a-password"}, 400),
    ("reset/set_password", {"code": "a-code", "password": LONG}, 400),
]

browser = urllib.request.build_opener(
    urllib.request.ProxyHandler({}), urllib.request.HTTPCookieProcessor(http.cookiejar.CookieJar())
)


def status_of(export, arguments):
    body = json.dumps(arguments, ensure_ascii=False).encode()
    headers = {"content-type": "application/json", "origin": URL, "idempotency-key": uuid.uuid4().hex}
    try:
        return browser.open(urllib.request.Request(f"{URL}/_calls/{export}", body, headers), timeout=60).status
    except urllib.error.HTTPError as refusal:
        assert b"unknown_name" not in refusal.read(), f"{export} has other parameters now"
        return refusal.code


def sign_in_once_it_listens():
    for _ in range(300):
        try:
            return status_of("account/sign_in", ADMIN)
        except urllib.error.URLError:
            time.sleep(0.1)


settings = {"SMTP": "log", "ADMIN_EMAIL": ADMIN["email"], "ADMIN_PASSWORD": ADMIN["password"]}
server = subprocess.Popen([os.environ["PROGRAM"]], env={**os.environ, **settings})
try:
    assert sign_in_once_it_listens() == 200
    for export, arguments, expected in CALLS:
        began = time.monotonic()
        status = status_of(export, arguments)
        seconds = time.monotonic() - began
        if status != expected or seconds > MAX_SECONDS:
            sys.exit(f"{export}: {status} in {seconds:.1f} s, and not {expected} within {MAX_SECONDS} s")
finally:
    server.terminate()
    server.wait()
