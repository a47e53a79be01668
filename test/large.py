#!/usr/bin/env python3
"""Runs the built program on a whole desktop's worth of icons, against a server that hangs, on the
largest pictures, and on plans for 1,000 applications, with and without --top."""
import gzip
import json
import os
import subprocess
import threading
import time
from http.server import BaseHTTPRequestHandler, ThreadingHTTPServer

APPS, REQUESTS_PER_APP, ICONS, LOOP_SIZE, ANCESTORS = 500, 200, 10_000, 100_000, 20
SHORT_LOOPS = 100_000


def drawn(numbers):
    sizes = (16, 24, 32, 48)
    return {f"icon-{n}": [{"file": f"{s}/{n}.svg", "size": s} for s in sizes] for n in numbers}


# The artist has drawn the even icons, and only the last ancestor has the odd ones.
chain = [f"alias{n:06}" for n in range(LOOP_SIZE)]
files = {
    "/apps/index.json": {"applications": [f"app{n}" for n in range(APPS)]},
    "/themes/art/index.json": {
        "parents": ["parent1"],
        "icons": drawn(range(0, ICONS, 2)),
        "aliases": dict(reversed(list(zip(chain, chain[1:] + chain[:1])))),
    },
    f"/themes/parent{ANCESTORS}/index.json": {"icons": drawn(range(ICONS))},
}
for n in range(1, ANCESTORS):
    files[f"/themes/parent{n}/index.json"] = {"parents": [f"parent{n + 1}"], "icons": {}}
files["/themes/parent1/index.json"]["aliases"] = {f"s{n}": f"s{n}" for n in range(SHORT_LOOPS)}

# Each application has one borrowed icon, and half of them have the same one.
for n in range(APPS):
    numbers = [2 * (n * REQUESTS_PER_APP + i) % ICONS for i in range(REQUESTS_PER_APP - 1)]
    numbers.append(2 * n + 1 if n % 2 else ICONS - 1)
    files[f"/apps/app{n}/icons.json"] = {"icons": [{"name": f"icon-{i}", "size": 16} for i in numbers]}

hanging, without_length = set(), set()


class Handler(BaseHTTPRequestHandler):
    protocol_version = "HTTP/1.1"
    disable_nagle_algorithm = True

    def do_GET(self):
        if self.path in hanging:
            time.sleep(30)
            return
        picture = f'<svg xmlns="http://www.w3.org/2000/svg">{self.path}</svg>'
        body = files.get(self.path, picture.encode())
        if not isinstance(body, bytes):
            body = json.dumps(body).encode()
        self.send_response(200)
        if self.path in without_length:
            self.send_header("Connection", "close")
        else:
            self.send_header("Content-Length", str(len(body)))
        self.end_headers()
        self.wfile.write(body)

    def log_message(self, *_):
        pass


class Server(ThreadingHTTPServer):
    request_queue_size = 64


def run(*options):
    url = os.environ["URL"]
    command = [os.environ["PROGRAM"], "art", "--apps", f"{url}/apps", "--themes", f"{url}/themes"]
    return subprocess.run([*command, "--out", "out", *options], capture_output=True, text=True)


server = Server(("127.0.0.1", int(os.environ["PORT"])), Handler)
threading.Thread(target=server.serve_forever, daemon=True).start()

whole = run()
assert whole.returncode == 0, whole.stderr
assert "  " + " -> ".join(chain + chain[:1]) + "\n" in whole.stdout
assert whole.stdout.count(" -> ") == LOOP_SIZE + SHORT_LOOPS
assert open("out/index.html").read().count(" -&gt; ") == LOOP_SIZE + SHORT_LOOPS
first = whole.stdout.split("Drawing list:\n")[1].splitlines()[0]
assert first == f"  1. icon-{ICONS - 1}: completes " + ", ".join(
    sorted(f"app{n}" for n in range(0, APPS, 2))
), first
assert open("out/index.html").read().count("<img ") == APPS * REQUESTS_PER_APP

top = run("--top", "1")
assert top.returncode == 0, top.stderr
assert f"\n  and {APPS - 1} more\n\nAlias loops:\n" in top.stdout
assert top.stdout.count(" -> ") == LOOP_SIZE + SHORT_LOOPS
assert top.stdout.endswith(f"{first}\n       draw at 16 light\n  and {APPS // 2} more\n")
assert open("out/index.html").read().count("<img ") == APPS * REQUESTS_PER_APP

hanging.add("/themes/parent2/index.json")
partial = run("--timeout", "2s")
assert partial.returncode == 3, partial.stderr
assert "can't read the theme parent2" in partial.stdout and "Drawing list" not in partial.stdout
assert open("out/index.html").read().count("<em>unknown") == APPS

# A gzipped SVG may unpack to 16 MiB, and no more.
largest = b'<svg xmlns="http://www.w3.org/2000/svg"/>'.ljust(16 << 20)
files["/apps/index.json"] = {"applications": ["app0"]}
files["/apps/app0/icons.json"] = {"icons": [{"name": f"icon-{n}", "size": 16} for n in (0, 2)]}
files["/themes/art/16/0.svg"] = gzip.compress(largest)
files["/themes/art/16/2.svg"] = gzip.compress(largest + b" ")
packed = run()
assert packed.returncode == 3, packed.stderr
assert packed.stdout.count("can't read") == 1 and "the picture art/16/2.svg: " in packed.stdout
[saved] = os.listdir("out/pictures")
assert saved.endswith(".svg") and open(f"out/pictures/{saved}", "rb").read() == largest

# No picture of nearly 16 MiB holds up the others, however it's made, and with a length or without.
ROOM = (16 << 20) - 4096
root = b'<svg xmlns="http://www.w3.org/2000/svg"'
png = b"\x89PNG\r\n\x1a\n\0\0\0\0IHDRcrc." + b"\0\0\0\0IDATcrc." * (ROOM // 12) + b"\0\0\0\0IENDcrc."
doubling = b"".join(b'<!ENTITY e%d "&e%d;&e%d;">' % (n + 1, n, n) for n in range(90))
defaults = b"".join(b' xmlns:p%d CDATA "u"' % n for n in range(300_000))
sound = [
    root + b">" + b"<g>" * (ROOM // 7) + b"</g>" * (ROOM // 7) + b"</svg>",
    root + b"".join(b' p%d:a="" xmlns:p%d="u"' % (n, n) for n in range(500_000)) + b"/>",
    b"<!DOCTYPE svg [<!ATTLIST " + b"g" * (ROOM // 2) + defaults + b">]>" + root + b"/>",
    png,
]
broken = [picture[:-1] for picture in sound] + [
    b'<!DOCTYPE svg [<!ENTITY e "&e;">]><svg xmlns="&e;"/>'.ljust(ROOM),
    (b'<!DOCTYPE svg [<!ENTITY e0 "">' + doubling + b']><svg xmlns="&e90;"/>').ljust(ROOM),
    b"\xff\xd8\xff" + b"\xff\0" * (ROOM // 2),
]
paths = [f"art/16/{2 * n}.svg" for n in range(len(broken + sound))]
files.update((f"/themes/{path}", picture) for path, picture in zip(paths, broken + sound))
files["/apps/app0/icons.json"] = {"icons": [{"name": f"icon-{2 * n}", "size": 16} for n in range(len(paths))]}
for _ in range(2):
    mixed = run()
    assert mixed.returncode == 3, mixed.stderr
    assert mixed.stdout.count("can't read") == len(broken)
    assert all(f"{path}: it isn't a picture" in mixed.stdout for path in paths[: len(broken)])
    assert {open(f"out/pictures/{name}", "rb").read() for name in os.listdir("out/pictures")} == set(sound)
    without_length.update(f"/themes/{path}" for path in paths)


def timed(*options):
    """Returns the run's processor time, which a slow disk doesn't disturb, and its report."""
    start = os.times()
    done = run(*options)
    assert done.returncode == 0, done.stderr
    end = os.times()
    seconds = end.children_user + end.children_system - start.children_user - start.children_system
    return seconds, done.stdout


# Planning for every application takes no longer than the rest of the run. Each shares all but one
# of its icons with the one before, or else none. Nothing is drawn, so the rest has little to do.
PLANNED_APPS = 1_000
files["/apps/index.json"] = {"applications": [f"app{n:03}" for n in range(PLANNED_APPS)]}
files["/themes/art/index.json"] = {"icons": {}}
for stride in (1, REQUESTS_PER_APP):
    for n in range(PLANNED_APPS):
        icons = [{"name": f"icon{n * stride + i}", "size": 16} for i in range(REQUESTS_PER_APP)]
        files[f"/apps/app{n:03}/icons.json"] = json.dumps({"icons": icons}).encode()
    total = (PLANNED_APPS - 1) * stride + REQUESTS_PER_APP

    # One run's time varies by a third, so this adds up five turns.
    rest = whole = 0
    for _ in range(5):
        seconds, report = timed()
        rest += seconds
        seconds, planned = timed("--plan", str(total))
        whole += seconds
    assert whole - rest <= rest, (stride, whole, rest)

    before, after = planned.split("Plan:\n")
    plan, after = after.split("\n\n")
    assert before + after == report
    assert plan.startswith(f"  Draw {total:,} icons to complete 1,000 more applications.\n")
    assert "  Step 1000 completes app999\n" in plan and plan.count(": draw at 16 light") == total
    assert open("out/index.html").read().count(": draw at 16 light") == total

    _, brief = timed("--plan", str(total), "--top", "3")
    assert f"Plan:\n{plan}\n\n" in brief and brief.endswith(f"\n  and {total - 3:,} more\n")
    assert f">and {total - 3:,} more</li>" in open("out/index.html").read()

# All but the first application want every planned icon in a size of their own, and one more icon.
for n in range(PLANNED_APPS):
    icons = [{"name": f"icon{i}", "size": 16 + n} for i in range(REQUESTS_PER_APP + min(n, 1))]
    files[f"/apps/app{n:03}/icons.json"] = json.dumps({"icons": icons}).encode()
_, planned = timed("--plan", str(REQUESTS_PER_APP))
extras = (PLANNED_APPS - 1) * REQUESTS_PER_APP
assert "  app999 needs 1 more icon\n    icon0: also draw at 1015 light\n" in planned
assert planned.count(": also draw at ") == extras
assert open("out/index.html").read().count(": also draw at ") == extras
