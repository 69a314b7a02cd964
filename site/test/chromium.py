"""The built page in Chromium, behind a server that can be made to fail."""
import functools
import http.server
import json
import os
import shutil
import subprocess
import tempfile
import threading
import time


class Handler(http.server.SimpleHTTPRequestHandler):
    def do_GET(self):
        answer = self.server.answer_to(self.path)
        if answer == "hold":
            self.server.is_closing.wait(60)
        elif answer == "error":
            self.send_error(503)
        elif answer == "serve":
            super().do_GET()

    def end_headers(self):
        # The page mustn't count on the browser's cache.
        self.send_header("Cache-Control", "no-store")
        super().end_headers()

    def log_message(self, *_):
        pass


class Game:
    """`answer_to` says what the server does with a path: "serve", "hold", "refuse" or "error"."""

    def __init__(self, hill, tips, answer_to=lambda path: "serve"):
        pieces = [{"chisel": [x, y]} for x, y in tips]
        self.saved = json.dumps({"hill": hill, "drafts": {hill: pieces}, "bests": {}})
        handler = functools.partial(Handler, directory=os.environ["SITE"])
        self.server = http.server.ThreadingHTTPServer(("127.0.0.1", 0), handler)
        self.server.answer_to = answer_to
        self.server.is_closing = threading.Event()

    def __enter__(self):
        threading.Thread(target=self.server.serve_forever, daemon=True).start()
        self.profile = tempfile.mkdtemp()
        program = os.environ.get("CHROME_PATH") or os.environ.get("CHROME") or "chromium"
        flags = ["--headless", "--remote-debugging-pipe", f"--user-data-dir={self.profile}"]
        if os.geteuid() == 0:
            flags.append("--no-sandbox")

        # Chromium takes its orders on descriptor 3, and answers on 4.
        self.browser = subprocess.Popen(
            ["sh", "-c", 'exec "$@" 3<&0 4>&1 </dev/null >/dev/null 2>&1', "sh", program, *flags],
            stdin=subprocess.PIPE, stdout=subprocess.PIPE,
        )
        self.session, self.calls = {}, 0
        target = self.call("Target.createTarget", url="about:blank")
        self.session = self.call("Target.attachToTarget", flatten=True, **target)
        self.call("Page.enable")
        store = f"localStorage['knocking-off-the-corners'] = {json.dumps(self.saved)}"
        self.call("Page.addScriptToEvaluateOnNewDocument", source=store)
        self.call("Page.navigate", url=f"http://127.0.0.1:{self.server.server_port}/")
        self.wait_for("Tip the block", seconds=30)
        return self

    def __exit__(self, *_):
        self.session = {}
        self.call("Browser.close")
        self.browser.wait()
        self.server.is_closing.set()
        self.server.shutdown()
        shutil.rmtree(self.profile, ignore_errors=True)

    def call(self, method, **params):
        self.calls += 1
        order = {"id": self.calls, "method": method, "params": params, **self.session}
        self.browser.stdin.write(json.dumps(order).encode() + b"\0")
        self.browser.stdin.flush()
        while True:
            text = b"".join(iter(self.next_byte, b"\0"))
            if (message := json.loads(text)).get("id") == self.calls:
                return message["result"]

    def next_byte(self):
        byte = self.browser.stdout.read(1)
        assert byte, "Chromium has gone"
        return byte

    def run(self, script):
        answer = self.call("Runtime.evaluate", expression=script, returnByValue=True)
        assert "exceptionDetails" not in answer, answer
        return answer["result"].get("value")

    def text(self):
        return self.run("document.body?.innerText ?? ''")

    def wait_for(self, words, seconds):
        deadline = time.monotonic() + seconds
        while True:
            is_there = words in self.text()
            assert time.monotonic() < deadline, f"no {words!r} within {seconds} s"
            if is_there:
                return
            time.sleep(0.02)

    def press(self, *labels):
        for label in labels:
            self.run(f"""[...document.querySelectorAll("button")]
                .find(button => button.textContent == {json.dumps(label)}).click()""")

    def set_server(self, answer):
        self.server.answer_to = lambda path: answer
