#!/usr/bin/env python3
# A stand-in schema registry, for trying the crawler. It runs the command that it's given with
# REGISTRY_URL set to itself, and stops when that ends:
#
#     python3 example/registry.py tmp/main --limit 10
import http.server
import json
import os
import subprocess
import sys
import threading
import urllib.parse


def record(name, *fields):
    return {"type": "record", "name": name, "fields": fields}


ID = {"name": "id", "type": "long"}
INT_TOTAL = {"name": "total", "type": "int"}
LONG_TOTAL = {"name": "total", "type": "long"}
TAX = {"name": "tax", "type": "int"}
NOTE = {"name": "note", "type": ["null", "string"], "default": None}

# Each subject's versions, oldest first. Change them to see what the crawler says.
SUBJECTS = {
    "orders": [
        record("Order", ID, INT_TOTAL),
        record("Order", ID, LONG_TOTAL, TAX),
        record("Order", ID, LONG_TOTAL, TAX, NOTE),
    ],
    "users": [record("User", ID), record("User", ID, NOTE)],
}


class Registry(http.server.BaseHTTPRequestHandler):
    def do_GET(self):
        url = urllib.parse.urlsplit(self.path)
        path = [urllib.parse.unquote(part) for part in url.path.split("/")[2:]]
        if not path:  # /subjects
            query = dict(urllib.parse.parse_qsl(url.query))
            self.reply(sorted(SUBJECTS)[int(query["offset"]) :][: int(query["limit"])])
        elif len(path) == 2:  # /subjects/NAME/versions
            self.reply(list(range(1, len(SUBJECTS[path[0]]) + 1)))
        else:  # /subjects/NAME/versions/NUMBER
            number = int(path[2])
            self.reply({"version": number, "schema": json.dumps(SUBJECTS[path[0]][number - 1])})

    def reply(self, value):
        body = json.dumps(value).encode()
        self.send_response(200)
        self.send_header("Content-Length", str(len(body)))
        self.end_headers()
        self.wfile.write(body)

    def log_message(self, *_):
        pass


if len(sys.argv) < 2:
    sys.exit("usage: [PORT=N] registry.py COMMAND...")

# The port is fixed, since a --state folder belongs to one address.
port = int(os.environ.get("PORT", 18081))
server = http.server.HTTPServer(("127.0.0.1", port), Registry)
threading.Thread(target=server.serve_forever, daemon=True).start()
settings = {**os.environ, "REGISTRY_URL": f"http://127.0.0.1:{port}"}
sys.exit(subprocess.call(sys.argv[1:], env=settings))
