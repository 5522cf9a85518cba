# Drives the built server and Chromium, for scripts that measure where words are drawn, which a scene
# can't do. This isn't a test itself.
import contextlib
import json
import os
import shutil
import subprocess
import sys
import tempfile
import time

origin = os.environ["URL"].rstrip("/")
password = "a-long-password"


@contextlib.contextmanager
def serving(admin_email):
    # Nothing listens for the mail, so an invitation stays unanswered.
    settings = {
        "ADMIN_EMAIL": admin_email,
        "ADMIN_PASSWORD": password,
        "SMTP": f"127.0.0.1:{int(os.environ['PORT']) + 1}",
        "MAIL_FROM": "app@example.com",
        "SITE_URL": origin,
    }
    server = subprocess.Popen([os.environ["PROGRAM"]], env=os.environ | settings, stdout=subprocess.PIPE)
    try:
        assert server.stdout.readline().startswith(b"ready")
        yield
    finally:
        server.terminate()
        server.wait()


class Browser:
    def __enter__(self):
        program = os.environ.get("CHROME_PATH") or shutil.which("chromium")
        if not program:
            with open(os.environ["SKIP_FILE"], "w") as reason:
                reason.write("It needs Chromium.")
            sys.exit(0)

        # Chromium takes commands on descriptor 3, and answers on 4.
        self.profile, self.unread, self.sent = tempfile.mkdtemp(), b"", 0
        flags = ["--headless", "--no-sandbox", "--hide-scrollbars", "--remote-debugging-pipe", f"--user-data-dir={self.profile}"]
        command = ["sh", "-c", 'exec "$0" "$@" 3<&0 4>&1 >/dev/null 2>&1', program, *flags]
        self.process = subprocess.Popen(command, stdin=subprocess.PIPE, stdout=subprocess.PIPE, bufsize=0)
        return self

    def __exit__(self, *_):
        self.process.terminate()
        self.process.wait()
        shutil.rmtree(self.profile, ignore_errors=True)

    def send(self, method, session=None, **params):
        self.sent += 1
        message = {"id": self.sent, "method": method, "params": params}
        self.process.stdin.write(json.dumps(message | ({"sessionId": session} if session else {})).encode() + b"\0")
        while True:
            while b"\0" not in self.unread:
                more = self.process.stdout.read(1 << 16)
                assert more, "Chromium has stopped"
                self.unread += more
            text, _, self.unread = self.unread.partition(b"\0")
            reply = json.loads(text)
            if reply.get("id") == self.sent:
                assert "result" in reply, reply
                return reply["result"]


class Tab:
    """A tab in a browser profile of its own, signed in as `email`."""

    def __init__(self, browser, email):
        context = browser.send("Target.createBrowserContext")
        target = browser.send("Target.createTarget", url="about:blank", **context)
        self.browser = browser
        self.session = browser.send("Target.attachToTarget", flatten=True, **target)["sessionId"]
        self.resize(1280)
        self.visit("/")
        self.call("account/sign_in", email=email, password=password)

    def send(self, method, **params):
        return self.browser.send(method, self.session, **params)

    def run(self, function, *arguments):
        source = f"({function})(...{json.dumps(arguments)})"
        reply = self.send("Runtime.evaluate", expression=source, awaitPromise=True, returnByValue=True)
        assert "exceptionDetails" not in reply, reply["exceptionDetails"]
        return reply["result"].get("value")

    def wait_until(self, function, *arguments):
        deadline = time.monotonic() + 30
        while not (found := self.run(function, *arguments)):
            assert time.monotonic() < deadline, (arguments, self.run("() => document.body.innerText"))
            time.sleep(0.02)
        return found

    def wait_for(self, selector):
        self.wait_until("selector => document.querySelector(selector)?.checkVisibility()", selector)

    def wait_for_text(self, text):
        self.wait_until("text => document.body.innerText.includes(text)", text)

    def call(self, name, /, **arguments):
        post = """async (name, body) => {
          const headers = { "content-type": "application/json", "idempotency-key": crypto.randomUUID() }
          const reply = await fetch(`/_calls/${name}`, { method: "POST", headers, body })
          return [reply.ok, await reply.text()]
        }"""
        is_ok, text = self.run(post, name, json.dumps(arguments))
        assert is_ok, (name, text)
        return json.loads(text or "null")

    def visit(self, path):
        self.run("() => { window.isOld = true }")
        self.send("Page.navigate", url=origin + path)
        self.wait_until("() => !window.isOld && !!document.querySelector('body:not([aria-busy]) h1')")

    def resize(self, width):
        self.send("Emulation.setDeviceMetricsOverride", width=width, height=800, deviceScaleFactor=1, mobile=False)

    def click(self, label):
        """Presses the first control whose label begins with this, once there is one."""
        find = """label => {
          const control = [...document.querySelectorAll("a, button, summary, [role=menuitem], [role=tab]")]
            .find(it => it.checkVisibility() && (it.ariaLabel ?? it.innerText).trim().startsWith(label))
          control?.focus()
          return control == document.activeElement
        }"""
        self.wait_until(find, label)
        self.send("Input.dispatchKeyEvent", type="keyDown", key="Enter", text="\r", windowsVirtualKeyCode=13)
        self.send("Input.dispatchKeyEvent", type="keyUp", key="Enter", windowsVirtualKeyCode=13)

    def type(self, selector, text):
        self.wait_for(selector)
        self.run("selector => { const it = document.querySelector(selector); it.focus(); it.select() }", selector)
        self.send("Input.insertText", text=text)


@contextlib.contextmanager
def maya_and_ann():
    """Gives the tabs of Maya, who is an admin, and Ann, who is staff, and then Ann's id."""
    # There's no mail to invite Ann by, so she starts as an admin.
    with serving("ann@example.com"):
        pass

    with serving("maya@example.com"), Browser() as browser:
        maya = Tab(browser, "maya@example.com")
        [ann_id] = [it["id"] for it in maya.call("people/list") if it["email"] == "ann@example.com"]
        maya.call("people/set_role", id=ann_id, role="staff")
        yield maya, Tab(browser, "ann@example.com"), ann_id
