#!/usr/bin/env python3
# Runs the built program against a registry on a real socket, to check its pacing by a real clock,
# to kill and resume it on a real disk, and to try a large registry and very large layouts.
import http.server
import json
import os
import subprocess
import threading
import time
import urllib.parse


class Registry(http.server.BaseHTTPRequestHandler):
    protocol_version = "HTTP/1.1"
    disable_nagle_algorithm = True
    subjects = {}
    throttled = None  # the number of the request that gets a 429
    retry_after = "2"
    arrivals = []

    def do_GET(self):
        self.arrivals.append(time.monotonic())
        if len(self.arrivals) == self.throttled:
            return self.reply({"error_code": 42901}, status=429)
        url = urllib.parse.urlsplit(self.path)
        path = [urllib.parse.unquote(part) for part in url.path.split("/")[2:]]
        if not path:
            query = dict(urllib.parse.parse_qsl(url.query))
            start = max(int(query["offset"]) - 2, 0)  # Each page overlaps the one before.
            return self.reply(sorted(self.subjects)[start : start + int(query["limit"])])
        schemas = self.subjects[path[0]]
        if len(path) == 2:
            return self.reply(list(range(1, len(schemas) + 1)))
        self.reply({"version": int(path[2]), "schema": schemas[int(path[2]) - 1]})

    def reply(self, value, status=200):
        body = json.dumps(value).encode()
        self.send_response(status)
        if status == 429:
            self.send_header("Retry-After", self.retry_after)
        self.send_header("Content-Length", str(len(body)))
        self.end_headers()
        self.wfile.write(body)

    def log_message(self, *_):
        pass


server = http.server.ThreadingHTTPServer(("127.0.0.1", int(os.environ["PORT"])), Registry)
threading.Thread(target=server.serve_forever, daemon=True).start()


SETTINGS = {**os.environ, "REGISTRY_URL": os.environ["URL"]}


def command_for(limit, state, last=None):
    command = [os.environ["PROGRAM"], "--limit", str(limit)]
    return command + (["--state", state] if state else []) + (["--last", str(last)] if last else [])


def run_program(subjects, limit, throttled=None, stdout=subprocess.PIPE, state=None, last=None):
    Registry.subjects, Registry.throttled, Registry.arrivals = subjects, throttled, []
    command = command_for(limit, state, last)
    return subprocess.run(
        command, env=SETTINGS, stdout=stdout, stderr=subprocess.PIPE, text=True, timeout=300
    )


def crawl(subjects, limit, throttled=None, state=None, last=None):
    run = run_program(subjects, limit, throttled, state=state, last=last)
    assert run.returncode == 1, (run.returncode, run.stderr, run.stdout[-500:])
    return run.stdout.splitlines()


def record(name, types):
    fields = ",".join(f'{{"name":"f{i}","type":{schema}}}' for i, schema in enumerate(types))
    return f'{{"type":"record","name":"{name}","fields":[{fields}]}}'


def nested(levels, schema):
    for level in range(levels):
        schema = record(f"R{level}", [schema])
    return schema


def registry_of(count):
    history = [record("R", [schema]) for schema in ('"int"', '"int"', '"long"')]
    return {f"team/subject {i:05}": history for i in range(count)}


def test_pacing(retry_after):
    Registry.retry_after = retry_after
    crawl(registry_of(6), limit=10, throttled=5)
    times = Registry.arrivals
    assert times[5] - times[4] >= 2, times
    assert all(later - earlier >= 1 for earlier, later in zip(times, times[10:])), times


def test_many_subjects():
    subjects = registry_of(int(os.environ.get("SUBJECTS", 1000)))
    expected = []
    for name in sorted(subjects):
        expected += [
            f"{name} v1 -> v2: compatible",
            f"{name} v2 -> v3: INCOMPATIBLE forward",
            "  forward: R.f0: written as long, but read as int",
        ]
    assert crawl(subjects, limit=1_000_000)[:-1] == expected
    requests = len(Registry.arrivals)
    for saved in (0, 2 * len(subjects)):
        assert crawl(subjects, limit=1_000_000, state="many")[:-1] == expected
        assert len(Registry.arrivals) == requests - saved


def test_long_history():
    count = 5000
    subjects = {"long": ['"long"'] + ['"int"'] * (count - 1)}
    full = crawl(subjects, limit=1_000_000, state="long")
    listing = len(Registry.arrivals) - count

    for state, fetches in ((None, 3), ("long", 1)):
        run = run_program(subjects, limit=1_000_000, state=state, last=2)
        assert run.returncode == 0 and run.stdout.splitlines() == full[-3:-1] + [
            "1 subject, 2 pairs: 2 compatible, 0 incompatible, 0 undecided. Limited by --last 2."
        ], run
        assert len(Registry.arrivals) == listing + fetches

    assert crawl(subjects, limit=1_000_000, state="long") == full
    assert len(Registry.arrivals) == listing + 1
    lines = crawl(subjects, limit=1_000_000, last=count)
    assert lines == full[:-1] + [f"{full[-1]} Limited by --last {count}."], lines[-1]


def test_kill_in_a_pause():
    subjects = registry_of(6)
    expected = crawl(subjects, limit=1000)
    requests = len(Registry.arrivals)

    # The last subject's list of versions gets the 429.
    Registry.retry_after, Registry.throttled, Registry.arrivals = "5", requests - 3, []
    command = command_for(1000, "killed")
    with subprocess.Popen(
        command, env=SETTINGS, stdout=subprocess.DEVNULL, stderr=subprocess.PIPE, text=True
    ) as first:
        try:
            assert "status 429" in first.stderr.readline()
            throttled_at = Registry.arrivals[-1]
            refused = run_program(subjects, limit=1000, state="killed")
        finally:
            first.kill()
    assert refused.returncode == 2 and "another run is using it" in refused.stderr, refused
    assert Registry.arrivals == []

    assert crawl(subjects, limit=1000, state="killed") == expected
    assert Registry.arrivals[0] - throttled_at >= 5
    assert len(Registry.arrivals) == requests - 2 * 5


def test_large_layouts():
    types = ('"int"', '"long"')
    deep = [nested(3000, schema) for schema in types]
    wide = [record("R", [schema] * 100_000) for schema in types]
    lines = crawl({"deep": deep, "wide": wide}, limit=1000)
    assert lines[1] == "  forward: R0.f0: written as long, but read as int", lines[:2]
    assert len(lines) == 100_004, len(lines)
    for _ in range(2):
        assert crawl({"deep": deep, "wide": wide}, limit=1000, state="large") == lines


def test_deep_default():
    schema = '{"type":"array","items":' * 9000 + '"int"' + "}" * 9000
    subjects = {}
    for name, leaf in (("right", "1"), ("wrong", "null")):
        default = "[" * 9000 + leaf + "]" * 9000
        subjects[name] = [record("R", []), record("R", [f'{schema},"default":{default}'])]
    lines = crawl(subjects, limit=1000)
    assert lines[:2] == ["right v1 -> v2: compatible", "wrong v1 -> v2: INCOMPATIBLE backward"], lines


def test_deep_default_in_unions():
    # Each level of the value is a record or an array, inside a union.
    schema = record("Node", ['[{"type":"array","items":["Node","null"]},"null"]'])
    subjects = {}
    for name, leaf in (("right", ""), ("wrong", "null")):
        default = '{"f0":[' * 4995 + leaf + "]}" * 4995
        subjects[name] = [record("R", []), record("R", [f'{schema},"default":{default}'])]
    assert crawl(subjects, limit=1000)[:3] == [
        "right v1 -> v2: compatible",
        "wrong v1 -> v2: INCOMPATIBLE backward",
        "  backward: R.f0: not written, but read as record Node with an unusable default",
    ]


def test_lost_report():
    read_end, write_end = os.pipe()
    os.close(read_end)
    run = run_program({"same": ['"int"', '"int"']}, limit=1000, stdout=write_end)
    os.close(write_end)
    assert run.returncode == 3 and "the report was lost" in run.stderr, run


test_pacing("2")
test_pacing("1, " * 50_000 + "2")
test_kill_in_a_pause()
test_lost_report()
test_many_subjects()
test_long_history()
test_large_layouts()
test_deep_default()
test_deep_default_in_unions()
