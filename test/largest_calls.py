#!/usr/bin/env python3
# Sends the built server the longest text that fits in a request. Other people's calls wait while
# one computes, so each has to be answered or refused promptly.
import http.cookiejar, json, os, subprocess, sys, time, urllib.error, urllib.request, uuid

URL = os.environ["URL"]
ADMIN = {"email": "admin@example.com", "password": "a-password"}
LONG = "é" * 990_000  # A request may have 2 MB.
MAX_SECONDS = 2  # Each takes a few hundredths.

CALLS = [
    ("house_rules/find_time_zones", {"words": LONG}, 200),
]

browser = urllib.request.build_opener(
    urllib.request.ProxyHandler({}), urllib.request.HTTPCookieProcessor(http.cookiejar.CookieJar())
)


def status_of(export, arguments):
    body = json.dumps(arguments, ensure_ascii=False).encode()
    headers = {"content-type": "application/json", "origin": URL, "idempotency-key": uuid.uuid4().hex}
    try:
        return browser.open(urllib.request.Request(f"{URL}/_calls/{export}", body, headers), timeout=60).status
    except urllib.error.HTTPError as refusal:
        return refusal.code


def sign_in_once_it_listens():
    for _ in range(300):
        try:
            return status_of("account/sign_in", ADMIN)
        except urllib.error.URLError:
            time.sleep(0.1)


settings = {"SMTP": "log", "ADMIN_EMAIL": ADMIN["email"], "ADMIN_PASSWORD": ADMIN["password"]}
server = subprocess.Popen([os.environ["PROGRAM"]], env={**os.environ, **settings})
try:
    assert sign_in_once_it_listens() == 200
    for export, arguments, expected in CALLS:
        began = time.monotonic()
        status = status_of(export, arguments)
        seconds = time.monotonic() - began
        if status != expected or seconds > MAX_SECONDS:
            sys.exit(f"{export}: {status} in {seconds:.1f} s, and not {expected} within {MAX_SECONDS} s")
finally:
    server.terminate()
    server.wait()
