"""Pretend radios on the loopback address, which speak the protocol in PROTOCOL.md.

usage: python3 radios.py NETWORK.json SECONDS [LINK ...]

Each link starts on its first free frequency, and the named links have interference there.
If RADIO_CERTIFICATE names a PEM file with a certificate and its key, they speak https. If
RADIO_TOKEN is set, they refuse any call without it.
"""
import json
import os
import ssl
import sys
import threading
import time
from http.server import BaseHTTPRequestHandler, ThreadingHTTPServer
from urllib.parse import urlsplit

SIGNAL_DBM, QUIET_DBM, JAMMED_DBM = -60, -90, -65


class Link:
    def __init__(self, entry, channel, is_jammed):
        self.near = Radio(self, entry["near"], channel)
        self.far = Radio(self, entry["far"], channel)
        self.jammed = channel if is_jammed else None

    def noise(self, channel):
        return JAMMED_DBM if channel == self.jammed else QUIET_DBM

    def is_up(self):
        self.near.run_timer()
        self.far.run_timer()
        return self.near.channel == self.far.channel


class Radio:
    def __init__(self, link, entry, channel):
        self.link, self.mast, self.url = link, entry["mast"], urlsplit(entry["url"])
        self.channel = self.saved = channel
        self.change = self.confirmed = self.deadline = None
        self.used_changes = set()

    def run_timer(self):
        if self.change and time.monotonic() >= self.deadline:
            self.change, self.channel = None, self.saved

    def handle(self, call, body):
        """Returns the answer, or None to refuse."""
        snr = SIGNAL_DBM - self.link.noise(self.channel) if self.link.is_up() else None
        if call == "status":
            return {"channel": self.channel, "saved": self.saved, "change": self.change, "snr_db": snr}
        if call == "scan":
            noise = [self.link.noise(channel) for channel in body["channels"]]
            return None if self.change else {"noise_dbm": noise}

        change = body["change"]
        if call == "arm" and not self.change and change not in self.used_changes:
            self.change, self.deadline = change, time.monotonic() + body["seconds"]
            self.used_changes.add(change)
        if call == "confirm" and change == self.confirmed:
            return {}
        if change != self.change:
            return None
        if call == "tune":
            self.channel = body["channel"]
        if call == "confirm":
            self.saved, self.change, self.confirmed = self.channel, None, change
        return {}


class Network(ThreadingHTTPServer):
    request_queue_size = 1024

    def __init__(self, description, jammed):
        self.radios, self.way_in, self.lock = {}, {}, threading.Lock()
        for entry in description["links"]:
            masts = entry["near"]["mast"], entry["far"]["mast"]
            taken = {radio.saved["mhz"] for radio in self.radios.values() if radio.mast in masts}
            mhz = next(mhz for mhz in entry["frequencies"] if mhz not in taken)
            link = Link(entry, {"mhz": mhz, "width": entry["width"]}, entry["name"] in jammed)
            self.way_in[link.far.mast] = link
            self.radios.update({radio.url.path: radio for radio in (link.near, link.far)})
        super().__init__(("127.0.0.1", link.near.url.port), Handler)
        if certificate := os.environ.get("RADIO_CERTIFICATE"):
            tls = ssl.SSLContext(ssl.PROTOCOL_TLS_SERVER)
            tls.load_cert_chain(certificate)
            self.socket = tls.wrap_socket(self.socket, server_side=True, do_handshake_on_connect=False)

    def handle_error(self, request, address):
        # The keeper may give up on a call, or refuse a certificate.
        if not isinstance(sys.exc_info()[1], (ConnectionError, ssl.SSLError)):
            super().handle_error(request, address)

    def reaches(self, mast):
        while link := self.way_in.get(mast):
            if not link.is_up():
                return False
            mast = link.near.mast
        return True


class Handler(BaseHTTPRequestHandler):
    def do_POST(self):
        path, _, call = self.path.rpartition("/")
        radio = self.server.radios[path]
        body = json.loads(self.rfile.read(int(self.headers.get("content-length", 0))) or "{}")
        token = os.environ.get("RADIO_TOKEN")
        if token and self.headers.get("authorization") != f"Bearer {token}":
            return self.send_error(401)

        with self.server.lock:
            if not self.server.reaches(radio.mast):
                return
            answer = radio.handle(call, body)
            if not self.server.reaches(radio.mast):
                return  # The call itself cut the way back.

        reply = json.dumps(answer).encode()
        self.send_response(409 if answer is None else 200)
        self.send_header("content-length", len(reply))
        self.end_headers()
        self.wfile.write(reply)

    do_GET = do_POST

    def log_message(self, *_):
        pass


if __name__ == "__main__":
    with open(sys.argv[1]) as file:
        network = Network(json.load(file), jammed=sys.argv[3:])
    threading.Thread(target=network.serve_forever, daemon=True).start()
    time.sleep(float(sys.argv[2]))
