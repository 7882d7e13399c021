#!/usr/bin/env python3
"""Measures where Chromium draws each character of a bag's number in the built page.

A page test can't see this, since the text is in the right order even when it's drawn in another.
"""
import functools
import http.server
import json
import os
import shutil
import subprocess
import sys
import tempfile
import threading
import time

SHAPES = ["004-{}", "4658 {}", "{} AB-7", "-7{}", "7{}-"]

# The last two were pasted with an invisible mark of direction that nothing ends.
NAME_FORMS = ["{} عبد الله", "{} לוי 2", "\u202b{} לוי", "\u202e{} Levi"]

# Returns each place where one of the numbers shows, and whether it runs from left to right there.
MEASURE = """(numbers, selector) => {
  const found = [], range = document.createRange();
  const texts = document.createTreeWalker(document.querySelector(selector), NodeFilter.SHOW_TEXT);
  for (let text; text = texts.nextNode();) {
    for (const number of numbers) {
      for (const {index} of text.data.matchAll(number)) {
        const boxes = [...number].map((_, at) => {
          range.setStart(text, index + at);
          range.setEnd(text, index + at + 1);
          return range.getBoundingClientRect();
        }).filter((box, at) => number[at] != " " && box.width > 0);
        const is_in_order = boxes.slice(1).every(
          (box, at) => box.left > boxes[at].left || box.top > boxes[at].top + boxes[at].height / 2);
        if (boxes.length > 0) found.push([number, is_in_order, text.parentNode.textContent]);
      }
    }
  }
  return found;
}"""

OPEN_RECORD = """text => {
  const input = document.querySelector("input[type=file]"), chosen = new DataTransfer();
  chosen.items.add(new File([text], "record.json"));
  input.files = chosen.files;
  input.dispatchEvent(new Event("change", {bubbles: true}));
}"""

# The bars whose tips have both a name from another alphabet and a number.
BARS = """() => [...document.querySelectorAll(".sealed[data-tip]")]
  .filter(bar => /[\\u0590-\\u06ff]/.test(bar.dataset.tip))"""

# Returns the bar's middle. A scroll hides any tip, so this waits for that to be over.
SHOW_BAR = f"""async at => {{
  const bar = ({BARS})()[at];
  bar.scrollIntoView({{block: "center", inline: "center"}});
  for (const _ of [1, 2]) await new Promise(requestAnimationFrame);
  const box = bar.getBoundingClientRect();
  return [box.x + box.width / 2, box.y + box.height / 2];
}}"""


class Chromium:
    """Speaks the DevTools protocol, which Chromium reads from file 3 and answers on file 4."""

    def __init__(self, profile):
        program = os.environ.get("CHROME") or os.environ.get("CHROME_PATH") or "chromium"
        flags = ["--headless", "--remote-debugging-pipe", f"--user-data-dir={profile}"]
        flags += ["--disable-background-networking", "--window-size=1500,1000"]
        if os.getuid() == 0:
            flags.append("--no-sandbox")
        self.process = subprocess.Popen(
            ["sh", "-c", 'exec "$@" 3<&0 4>&1 >/dev/null 2>&1', "sh", program, *flags],
            stdin=subprocess.PIPE,
            stdout=subprocess.PIPE,
        )
        self.unread, self.tab = b"", {}

    def send(self, method, **params):
        message = {"id": 1, "method": method, "params": params, **self.tab}
        self.process.stdin.write(json.dumps(message).encode() + b"\0")
        self.process.stdin.flush()
        while True:
            while b"\0" not in self.unread:
                self.unread += self.process.stdout.read1() or sys.exit("Chromium has stopped.")
            answer, self.unread = self.unread.split(b"\0", 1)
            answer = json.loads(answer)
            if "id" in answer:
                return answer.get("result") if "error" not in answer else sys.exit(str(answer))

    def open_in_empty_browser(self, address):
        self.tab = {}
        context = self.send("Target.createBrowserContext")
        target = self.send("Target.createTarget", url="about:blank", **context)
        self.tab = self.send("Target.attachToTarget", flatten=True, **target)
        self.send("Page.navigate", url=address)

    def call(self, function, *arguments):
        code = f"({function})(...{json.dumps(arguments)})"
        answer = self.send("Runtime.evaluate", expression=code, returnByValue=True, awaitPromise=True)
        if "exceptionDetails" in answer:
            sys.exit(answer["result"]["description"])
        return answer["result"].get("value")

    def wait_for(self, selector, is_there=True):
        deadline = time.monotonic() + 60
        while self.call("selector => !!document.querySelector(selector)", selector) != is_there:
            if time.monotonic() > deadline:
                sys.exit(f"Gave up waiting for {selector} to {'come' if is_there else 'go'}.")
            time.sleep(0.02)

    def point_at(self, x, y):
        self.send("Input.dispatchMouseEvent", type="mouseMoved", x=x, y=y)

    def click(self, selector, text):
        self.call(
            """(selector, text) => [...document.querySelectorAll(selector)]
              .find(it => it.textContent == text).click()""",
            selector,
            text,
        )


def screens(browser):
    """Goes to each screen and tip in turn, and yields its name and its selector."""
    browser.wait_for(".room")
    yield "script", "main"
    browser.click("[role=tab]", "Minutes")
    browser.wait_for(".transcript")
    browser.click("label", "Attach every custody history")
    browser.wait_for(".history td")
    yield "minutes", "main"
    browser.click("[role=tab]", "Custody")
    browser.wait_for(".timeline")
    yield "chart", ".timeline"
    for at in range(browser.call(f"() => ({BARS})().length")):
        browser.point_at(*browser.call(SHOW_BAR, at))
        browser.wait_for("[role=tooltip]")
        yield "tips", "[role=tooltip]"
        browser.point_at(1, 1)
        browser.wait_for("[role=tooltip]", is_there=False)


def faults_in(browser, address, record, numbers):
    browser.open_in_empty_browser(address)
    browser.wait_for("input[type=file]")
    browser.call(OPEN_RECORD, json.dumps(record))
    faults, measured = set(), set()
    for screen, selector in screens(browser):
        for number, is_in_order, text in browser.call(MEASURE, numbers, selector):
            measured.add(screen)
            if not is_in_order:
                faults.add(f"{screen}: {number} is out of order in {ascii(text)}")
    unseen = {"script", "minutes", "chart", "tips"} - measured
    return faults | {f"{screen}: no number was found" for screen in unseen}


def read_record(path):
    with open(path, encoding="utf-8") as file:
        return json.load(file)


def recast(record, name_form):
    """Returns the record with all its names in this form and its numbers in every shape, and those.

    It stops before the close, so that the Script screen has the step that names every bag.
    """
    plan, numbers = record["plan"], {}
    names = [plan["chair"], *plan["custodians"], *plan["deputies"], *plan["witnesses"]]
    names += [piece["name"] for piece in plan["equipment"]]

    def reshaped(number):
        shape = SHAPES[len(numbers) % len(SHAPES)]
        return numbers.setdefault(number, shape.format(100 + len(numbers)))

    def changed(value, key=None):
        if key == "wrong_seal":
            return [value[0], reshaped(value[1]), reshaped(value[2])]
        if key == "step" and "seal" in value:
            return value
        if isinstance(value, dict):
            return {field: changed(inner, field) for field, inner in value.items()}
        if isinstance(value, list):
            return [changed(inner, key) for inner in value]
        if key in ("seal", "spare_seal", "card_seals", "number"):
            return reshaped(value)
        return name_form.format(chr(ord("א") + names.index(value))) if value in names else value

    return changed({**record, "events": record["events"][:-1]}), list(numbers.values())


def cases():
    yield read_record("test/records/right_to_left.json"), ["004-1170", "4658 4614"]
    for name in ["eventful", "damage_and_loss"]:
        for name_form in NAME_FORMS:
            yield recast(read_record(f"site/src/rules/old_records/{name}.json"), name_form)


class QuietHandler(http.server.SimpleHTTPRequestHandler):
    def log_message(self, *_):
        pass


def main():
    handler = functools.partial(QuietHandler, directory=os.environ["SITE"])
    server = http.server.ThreadingHTTPServer(("127.0.0.1", 0), handler)
    threading.Thread(target=server.serve_forever, daemon=True).start()
    address = f"http://127.0.0.1:{server.server_port}/"
    profile = tempfile.mkdtemp()
    browser = Chromium(profile)
    try:
        faults = [fault for case in cases() for fault in sorted(faults_in(browser, address, *case))]
    finally:
        browser.process.terminate()
        browser.process.wait()
        shutil.rmtree(profile, ignore_errors=True)
    if faults:
        sys.exit("\n".join(faults))


main()
