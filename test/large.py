#!/usr/bin/env python3
"""Runs the built program on the largest inputs. Each scene gives the server all of its own files,
and starts with no preview, so it can be read or run alone."""
import gzip
import json
import os
import shutil
import subprocess
import threading
import time
from http.server import BaseHTTPRequestHandler, ThreadingHTTPServer
from pathlib import Path

REQUESTS_PER_APP = 200
SVG_ROOT = b'<svg xmlns="http://www.w3.org/2000/svg"'


# The server, and running the program


class Handler(BaseHTTPRequestHandler):
    protocol_version = "HTTP/1.1"
    disable_nagle_algorithm = True

    def do_GET(self):
        if self.path == self.server.hanging:
            time.sleep(30)
            return
        body = self.server.files.get(self.path, SVG_ROOT + f">{self.path}</svg>".encode())
        self.send_response(200)
        if self.path.endswith(".svg") and not self.server.pictures_have_lengths:
            self.send_header("Connection", "close")
        else:
            self.send_header("Content-Length", str(len(body)))
        self.end_headers()
        self.wfile.write(body)

    def log_message(self, *_):
        pass


class Server(ThreadingHTTPServer):
    request_queue_size = 64

    def hold(self, apps, themes, pictures={}, hanging=None, pictures_have_lengths=True):
        """Replaces all that the server has. `apps` has each application's requests as (name, size),
        `themes` each theme's index, and `pictures` the contents of art's files. Any other path gets
        a small SVG of its own, and the path `hanging` gets no answer."""
        documents = {"/apps/index.json": {"applications": list(apps)}}
        for app, requests in apps.items():
            icons = [{"name": name, "size": size} for name, size in requests]
            documents[f"/apps/{app}/icons.json"] = {"icons": icons}
        for theme, index in themes.items():
            documents[f"/themes/{theme}/index.json"] = index
        self.files = {path: json.dumps(document).encode() for path, document in documents.items()}
        self.files.update((f"/themes/art/{file}", contents) for file, contents in pictures.items())
        self.hanging, self.pictures_have_lengths = hanging, pictures_have_lengths


def run(*options, exit_code=0):
    """Returns the run's report."""
    url = os.environ["URL"]
    command = [os.environ["PROGRAM"], "art", "--apps", f"{url}/apps", "--themes", f"{url}/themes"]
    done = subprocess.run([*command, "--out", "out", *options], capture_output=True, text=True)
    assert done.returncode == exit_code, done.stderr
    return done.stdout


def timed(*options):
    """Returns the run's processor time, which a slow disk doesn't disturb, and its report."""
    start = os.times()
    report = run(*options)
    end = os.times()
    seconds = end.children_user + end.children_system - start.children_user - start.children_system
    return seconds, report


def saved_page():
    return Path("out/index.html").read_text()


def saved_pictures():
    return {file.name: file.read_bytes() for file in Path("out/pictures").iterdir()}


# A whole desktop

APPS, ICONS, ANCESTORS, LOOP_SIZE, SHORT_LOOPS = 500, 10_000, 20, 100_000, 100_000
LONG_LOOP = [f"alias{n:06}" for n in range(LOOP_SIZE)]


def desktop_apps():
    """Each application has one borrowed icon, and half of them have the same one."""
    apps = {}
    for n in range(APPS):
        numbers = [2 * (n * REQUESTS_PER_APP + i) % ICONS for i in range(REQUESTS_PER_APP - 1)]
        numbers.append(2 * n + 1 if n % 2 else ICONS - 1)
        apps[f"app{n}"] = [(f"icon-{i}", 16) for i in numbers]
    return apps


def desktop_themes():
    """The artist has drawn the even icons, and only the last ancestor has the odd ones."""

    def drawn(numbers):
        sizes = (16, 24, 32, 48)
        return {f"icon-{n}": [{"file": f"{s}/{n}.svg", "size": s} for s in sizes] for n in numbers}

    aliases = dict(reversed(list(zip(LONG_LOOP, LONG_LOOP[1:] + LONG_LOOP[:1]))))
    themes = {"art": {"parents": ["parent1"], "icons": drawn(range(0, ICONS, 2)), "aliases": aliases}}
    for n in range(1, ANCESTORS):
        themes[f"parent{n}"] = {"parents": [f"parent{n + 1}"], "icons": {}}
    themes["parent1"]["aliases"] = {f"s{n}": f"s{n}" for n in range(SHORT_LOOPS)}
    themes[f"parent{ANCESTORS}"] = {"icons": drawn(range(ICONS))}
    return themes


def a_desktop_is_reported_cut_and_cleared(server):
    server.hold(desktop_apps(), desktop_themes())
    whole = run()
    assert "  " + " -> ".join(LONG_LOOP + LONG_LOOP[:1]) + "\n" in whole
    assert whole.count(" -> ") == LOOP_SIZE + SHORT_LOOPS
    assert saved_page().count(" -&gt; ") == LOOP_SIZE + SHORT_LOOPS
    first = whole.split("Drawing list:\n")[1].splitlines()[0]
    completed = ", ".join(sorted(f"app{n}" for n in range(0, APPS, 2)))
    assert first == f"  1. icon-{ICONS - 1}: completes {completed}", first
    assert saved_page().count("<img ") == APPS * REQUESTS_PER_APP

    top = run("--top", "1")
    assert f"\n  and {APPS - 1} more\n\nAlias loops:\n" in top
    assert top.count(" -> ") == LOOP_SIZE + SHORT_LOOPS
    assert top.endswith(f"{first}\n       draw at 16 light\n  and {APPS // 2} more\n")
    assert saved_page().count("<img ") == APPS * REQUESTS_PER_APP

    # Once nothing is selected, its thousands of pictures are removed.
    server.hold({}, {"art": {"icons": {}}})
    run()
    assert saved_pictures() == {}


def a_parent_that_hangs_leaves_its_icons_unknown(server):
    server.hold(desktop_apps(), desktop_themes(), hanging="/themes/parent2/index.json")
    report = run("--timeout", "2s", exit_code=3)
    assert "can't read the theme parent2" in report and "Drawing list" not in report
    assert saved_page().count("<em>unknown") == APPS


# The largest pictures


def hold_pictures(server, contents, **options):
    """One application gets each of these pictures, from art's 0.svg, 1.svg and so on."""
    icons = {f"icon{n}": [{"file": f"{n}.svg", "size": 16}] for n in range(len(contents))}
    pictures = {f"{n}.svg": picture for n, picture in enumerate(contents)}
    server.hold({"app": [(name, 16) for name in icons]}, {"art": {"icons": icons}}, pictures, **options)


def a_gzipped_svg_may_unpack_to_16_mib_and_no_more(server):
    largest = (SVG_ROOT + b"/>").ljust(16 << 20)
    hold_pictures(server, [gzip.compress(largest), gzip.compress(largest + b" ")])
    report = run(exit_code=3)
    assert report.count("can't read") == 1 and "the picture art/1.svg: " in report
    [(name, contents)] = saved_pictures().items()
    assert name.endswith(".svg") and contents == largest


def no_large_picture_holds_up_the_others(server):
    """Each has nearly 16 MiB and is made to be slow to check. It's sent with a length, and without."""
    room = (16 << 20) - 4096
    doubling = b"".join(b'<!ENTITY e%d "&e%d;&e%d;">' % (n + 1, n, n) for n in range(90))
    defaults = b"".join(b' xmlns:p%d CDATA "u"' % n for n in range(300_000))
    sound = [
        SVG_ROOT + b">" + b"<g>" * (room // 7) + b"</g>" * (room // 7) + b"</svg>",
        SVG_ROOT + b"".join(b' p%d:a="" xmlns:p%d="u"' % (n, n) for n in range(500_000)) + b"/>",
        b"<!DOCTYPE svg [<!ATTLIST " + b"g" * (room // 2) + defaults + b">]>" + SVG_ROOT + b"/>",
        b"\x89PNG\r\n\x1a\n\0\0\0\0IHDRcrc." + b"\0\0\0\0IDATcrc." * (room // 12) + b"\0\0\0\0IENDcrc.",
    ]
    broken = [picture[:-1] for picture in sound] + [
        b'<!DOCTYPE svg [<!ENTITY e "&e;">]><svg xmlns="&e;"/>'.ljust(room),
        (b'<!DOCTYPE svg [<!ENTITY e0 "">' + doubling + b']><svg xmlns="&e90;"/>').ljust(room),
        b"\xff\xd8\xff" + b"\xff\0" * (room // 2),
    ]
    for pictures_have_lengths in (True, False):
        hold_pictures(server, broken + sound, pictures_have_lengths=pictures_have_lengths)
        report = run(exit_code=3)
        assert report.count("can't read") == len(broken)
        assert all(f"art/{n}.svg: it isn't a picture" in report for n in range(len(broken)))
        assert set(saved_pictures().values()) == set(sound)


# The largest plans

PLANNED_APPS = 1_000


def hold_apps_to_plan(server, requests_of):
    """Nothing is drawn, so the rest of a run has little to do."""
    server.hold({f"app{n:03}": requests_of(n) for n in range(PLANNED_APPS)}, {"art": {"icons": {}}})


def planning_takes_no_longer_than_the_rest_of_the_run(server):
    """Each application shares all but one of its icons with the one before, or else none."""
    for stride in (1, REQUESTS_PER_APP):
        hold_apps_to_plan(server, lambda n: [(f"icon{n * stride + i}", 16) for i in range(REQUESTS_PER_APP)])
        total = (PLANNED_APPS - 1) * stride + REQUESTS_PER_APP

        # One run's time varies by a third, so this adds up five turns.
        rest = whole = 0
        for _ in range(5):
            seconds, report = timed()
            rest += seconds
            seconds, planned = timed("--plan", str(total))
            whole += seconds
        assert whole - rest <= rest, (stride, whole, rest)

        before, after = planned.split("Plan:\n")
        plan, after = after.split("\n\n")
        assert before + after == report
        assert plan.startswith(f"  Draw {total:,} icons to complete 1,000 more applications.\n")
        assert "  Step 1000 completes app999\n" in plan and plan.count(": draw at 16 light") == total
        assert saved_page().count(": draw at 16 light") == total

        brief = run("--plan", str(total), "--top", "3")
        assert f"Plan:\n{plan}\n\n" in brief and brief.endswith(f"\n  and {total - 3:,} more\n")
        assert f">and {total - 3:,} more</li>" in saved_page()


def every_short_application_is_told_its_other_sizes(server):
    """All but the first want every planned icon in a size of their own, and one more icon."""
    hold_apps_to_plan(server, lambda n: [(f"icon{i}", 16 + n) for i in range(REQUESTS_PER_APP + min(n, 1))])
    report = run("--plan", str(REQUESTS_PER_APP))
    extras = (PLANNED_APPS - 1) * REQUESTS_PER_APP
    assert "  app999 needs 1 more icon\n    icon0: also draw at 1015 light\n" in report
    assert report.count(": also draw at ") == extras
    assert saved_page().count(": also draw at ") == extras


def main():
    server = Server(("127.0.0.1", int(os.environ["PORT"])), Handler)
    threading.Thread(target=server.serve_forever, daemon=True).start()
    for scene in (
        a_desktop_is_reported_cut_and_cleared,
        a_parent_that_hangs_leaves_its_icons_unknown,
        a_gzipped_svg_may_unpack_to_16_mib_and_no_more,
        no_large_picture_holds_up_the_others,
        planning_takes_no_longer_than_the_rest_of_the_run,
        every_short_application_is_told_its_other_sizes,
    ):
        shutil.rmtree("out", ignore_errors=True)
        scene(server)


if __name__ == "__main__":
    main()
