#!/usr/bin/env python3
# Reads the built page from left to right in Chromium, by where each character is drawn. A scene
# can't do that, since it sees a text in the order that it's written.
# src/old_data.tests says what's in the data that this opens.
import json, os, pathlib, shutil, subprocess, sys, time, urllib.error, urllib.request

URL = os.environ["URL"]
ADMIN = {"email": "reader@example.com", "password": "a-password"}

# A right-to-left name has its last letter on the left.
RON, SARA, PESACH = "רון"[::-1], "سارة"[::-1], "פסח"[::-1]

EXPECTED = {
    "/news": [
        "Ann defended the belt against Bo, 10–3.",
        f"Ann defended the belt against {RON}, 10–4.",
        f"{RON} took the belt from {SARA}, 10–6.",
        "Admin closed the office for “Party”: Monday, March 1 through Friday, March 12.",
        "Admin closed the office for “Move day”: Monday, March 22 through Tuesday, March 23.",
        f"Admin closed the office for “{PESACH}”: Monday, March 29 through Tuesday, March 30.",
    ],
    "/reigns": ["Beat Bo, 10–3", f"Beat {RON}, 10–4", f"Lost the belt to {RON}, 6–10"],
}

LINES_AS_DRAWN = """
  [...document.querySelectorAll(".news p, .outcome")].map(line => {
    const [texts, range, drawn] = [document.createTreeWalker(line, NodeFilter.SHOW_TEXT), new Range(), []]
    for (let text; (text = texts.nextNode()); ) {
      for (let i = 0; i < text.length; i++) {
        range.setStart(text, i)
        range.setEnd(text, i + 1)
        const box = range.getBoundingClientRect()
        if (box.width > 0) drawn.push([box.x + box.width / 2, text.data[i]])
      }
    }
    return drawn.sort((a, b) => a[0] - b[0]).map(it => it[1]).join("").replace(/\\p{Cf}/gu, "")
  })
"""

SIGN_IN = f"""
  fetch("/_calls/account/sign_in", {{
    method: "POST",
    headers: {{"content-type": "application/json"}},
    body: JSON.stringify({json.dumps(ADMIN)}),
  }}).then(reply => reply.status)
"""


class Browser:
    # Chromium takes commands on file 3 and answers on file 4, with a zero byte after each message.
    def __init__(self, program):
        flags = "--headless --no-sandbox --no-proxy-server --remote-debugging-pipe --window-size=1400,900"
        command = f'exec "$0" {flags} --user-data-dir=profile 3<&0 4>&1 >/dev/null 2>&1'
        self.process = subprocess.Popen(["sh", "-c", command, program], stdin=subprocess.PIPE, stdout=subprocess.PIPE)
        self.session, self.sent = {}, 0
        tab = self.call("Target.createTarget", url="about:blank")
        self.session = self.call("Target.attachToTarget", targetId=tab["targetId"], flatten=True)

    def call(self, method, **params):
        self.sent += 1
        command = {"id": self.sent, "method": method, "params": params, **self.session}
        self.process.stdin.write(json.dumps(command).encode() + b"\0")
        self.process.stdin.flush()
        while True:
            reply = json.loads(b"".join(iter(self.next_byte, b"\0")))
            if reply.get("id") == self.sent:
                return reply.get("result", {})

    def next_byte(self):
        return self.process.stdout.read(1) or sys.exit("Chromium has stopped")

    def value_at(self, address, code):
        self.call("Page.navigate", url=URL + address)
        code = f"location.pathname == {json.dumps(address)} && {code.strip()}"
        evaluate = lambda: self.call("Runtime.evaluate", expression=code, awaitPromise=True, returnByValue=True)
        return once_there(lambda: evaluate().get("result", {}).get("value"))

    def close(self):
        self.process.stdin.close()
        self.process.wait()


def once_there(look):
    for _ in range(600):
        if found := look():
            return found
        time.sleep(0.1)
    sys.exit("nothing came in a minute")


def is_listening():
    try:
        return urllib.request.build_opener(urllib.request.ProxyHandler({})).open(f"{URL}/healthz")
    except urllib.error.URLError:
        return False


chromium = shutil.which("chromium") or shutil.which("chromium-browser") or shutil.which("google-chrome")
if not chromium:
    pathlib.Path(os.environ["SKIP_FILE"]).write_text("Chromium isn't installed")
    sys.exit()

shutil.copytree(pathlib.Path(__file__).parent / "misleading_names", "data")
settings = {"DATA": "data", "SMTP": "log", "ADMIN_EMAIL": ADMIN["email"], "ADMIN_PASSWORD": ADMIN["password"]}
server = subprocess.Popen([os.environ["PROGRAM"]], env={**os.environ, **settings})
try:
    once_there(is_listening)
    browser = Browser(chromium)
    assert browser.value_at("/", SIGN_IN) == 200
    drawn = {address: browser.value_at(address, LINES_AS_DRAWN) for address in EXPECTED}
    browser.close()
finally:
    server.terminate()
    server.wait()

for address, lines in EXPECTED.items():
    if missing := [line for line in lines if line not in drawn[address]]:
        sys.exit(f"{address} doesn't have {missing}, but {drawn[address]}")
