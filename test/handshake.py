#!/usr/bin/env python3
# Runs the built program over real HTTPS, against a registry whose handshakes are slow. The
# simulated network can delay a connection, but has no TLS.
import http.server
import json
import os
import shutil
import ssl
import subprocess
import sys
import threading
import time

if not shutil.which("openssl"):
    with open(os.environ["SKIP_FILE"], "w") as reason:
        reason.write("openssl is needed to make a certificate")
    sys.exit(0)

subprocess.run(
    "openssl req -x509 -newkey ec -pkeyopt ec_paramgen_curve:prime256v1 -nodes -days 1"
    " -keyout key.pem -out cert.pem -subj /CN=registry -addext subjectAltName=IP:127.0.0.1"
    " -addext basicConstraints=critical,CA:FALSE".split(),
    check=True,
    capture_output=True,
)
context = ssl.SSLContext(ssl.PROTOCOL_TLS_SERVER)
context.load_cert_chain("cert.pem", "key.pem")
arrivals = []


class Registry(http.server.BaseHTTPRequestHandler):
    protocol_version = "HTTP/1.1"
    disable_nagle_algorithm = True

    def setup(self):
        time.sleep(0.6)
        self.request = context.wrap_socket(self.request, server_side=True)
        super().setup()

    def do_GET(self):
        arrivals.append(time.monotonic())
        if "?" in self.path:
            value = ["users"] if "offset=0&" in self.path else []
        elif self.path.endswith("/versions"):
            value = [1, 2]
        else:
            value = {"version": int(self.path[-1]), "schema": '"long"'}
        body = json.dumps(value).encode()
        self.send_response(200)
        if len(arrivals) % 3 == 0:
            self.send_header("Connection", "close")
        self.send_header("Content-Length", str(len(body)))
        self.end_headers()
        self.wfile.write(body)

    def log_message(self, *_):
        pass


server = http.server.ThreadingHTTPServer(("127.0.0.1", int(os.environ["PORT"])), Registry)
threading.Thread(target=server.serve_forever, daemon=True).start()

settings = {
    **os.environ,
    "REGISTRY_URL": f"https://127.0.0.1:{os.environ['PORT']}",
    "SSL_CERT_FILE": os.path.abspath("cert.pem"),
}
command = [os.environ["PROGRAM"], "--limit", "2"]
run = subprocess.run(command, env=settings, capture_output=True, text=True, timeout=120)
assert run.returncode == 0, run

# The spacing is 0.5 s. A busy machine may be late in noting an arrival.
gaps = [later - earlier for earlier, later in zip(arrivals, arrivals[1:])]
assert min(gaps) >= 0.35, gaps
