"""A small council for the demo to call. It stops by itself after ten minutes.

    python3 demo/council.py [--port N] [--hold-back N] [--extra-listings N] [--odd-text]
"""
import argparse
import http.server
import json
import threading
import urllib.parse

PAGE_SIZE = 1000

parser = argparse.ArgumentParser()
parser.add_argument("--port", type=int, default=8047)
parser.add_argument("--hold-back", type=int, help="leave a gap in place of this record")
parser.add_argument("--extra-listings", type=int, default=0, help="list and reprice this many more")
parser.add_argument("--odd-text", action="store_true", help="add records with control characters")
options = parser.parse_args()

changes = [
    ("mill", {"listed": {"address": "1 Mill Lane", "price": 400000}}),
    ("quay", {"listed": {"address": "2 Quay Street", "price": 700000}}),
    ("mill", {"repriced": 380000}),
    ("quay", {"sold": 690000}),
]
if options.odd_text:
    changes.append(("old\nbarn", {"listed": {"address": "3 Farm\tRoad\x1b[2J", "price": 90000}}))
    changes.append(("x\ny\x1bé", "withdrawn"))
for n in range(options.extra_listings):
    changes.append((f"high-{n}", {"listed": {"address": f"{n} High Street", "price": 300000}}))
    changes.append((f"high-{n}", {"repriced": 290000}))


class Feed(http.server.BaseHTTPRequestHandler):
    def do_GET(self):
        query = urllib.parse.parse_qs(urllib.parse.urlparse(self.path).query)
        after = int(query.get("after", ["0"])[0])
        records = [
            {"sequence": n, "listing_id": listing_id, "at": "2025-03-03T09:00:00Z", "change": change}
            for n, (listing_id, change) in enumerate(changes[after:after + PAGE_SIZE], after + 1)
            if n != options.hold_back
        ]
        body = json.dumps({"latest": len(changes), "records": records}).encode()
        self.send_response(200)
        self.send_header("content-type", "application/json")
        self.send_header("content-length", str(len(body)))
        self.end_headers()
        self.wfile.write(body)

    def log_message(self, *_):
        pass


server = http.server.HTTPServer(("127.0.0.1", options.port), Feed)
timer = threading.Timer(600, server.shutdown)
timer.daemon = True
timer.start()
print(f"http://127.0.0.1:{server.server_port}", flush=True)
server.serve_forever()
