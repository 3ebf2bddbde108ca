"""A small council for the demo to call. It stops by itself after ten minutes, and then forgets
the changes that it accepted.

    python3 demo/council.py [--port N] [--hold-back N] [--extra-listings N] [--odd-text]
                            [--refuse ID] [--lose-answer]
"""
import argparse
import datetime
import decimal
import http.server
import json
import threading
import urllib.parse

PAGE_SIZE = 1000

parser = argparse.ArgumentParser()
parser.add_argument("--port", type=int, default=8047)
parser.add_argument("--hold-back", type=int, help="leave a gap in place of this record")
parser.add_argument("--extra-listings", type=int, default=0, help="list and reprice this many more")
parser.add_argument("--odd-text", action="store_true", help="add records with control characters")
parser.add_argument("--refuse", metavar="ID", help="refuse this listing's changes")
parser.add_argument("--lose-answer", action="store_true", help="lose the first acceptance")
options = parser.parse_args()

changes = [
    ("mill", {"listed": {"address": "1 Mill Lane", "price": 400000}}),
    ("quay", {"listed": {"address": "2 Quay Street", "price": 700000}}),
    ("mill", {"repriced": 380000}),
    ("quay", {"sold": 690000}),
]
if options.odd_text:
    changes.append(("old\nbarn", {"listed": {"address": "3 Farm\tRoad\x1b[2J", "price": 90000}}))
    changes.append(("x\ny\x1bé", "withdrawn"))
for n in range(options.extra_listings):
    changes.append((f"high-{n}", {"listed": {"address": f"{n} High Street", "price": 300000}}))
    changes.append((f"high-{n}", {"repriced": 290000}))

records = []
last_numbers = {}


def publish(listing_id, change, at):
    number = len(records) + 1
    records.append({"sequence": number, "listing_id": listing_id, "at": at, "change": change})
    last_numbers[listing_id] = number


for listing_id, change in changes:
    publish(listing_id, change, "2025-03-03T09:00:00Z")


def answer_request(request):
    """Returns None if the answer is to be lost."""
    listing_id, seen = request["listing_id"], request["seen"]
    if last_numbers.get(listing_id, 0) > seen or len(records) < seen:
        return "stale"
    if listing_id == options.refuse:
        return {"refused": "not yours"}

    now = datetime.datetime.now(datetime.timezone.utc).isoformat()
    for change in request["changes"]:
        publish(listing_id, change, now)
    if options.lose_answer:
        options.lose_answer = False
        return None
    return {"accepted": len(records)}


def encode(value):
    """Writes JSON with exact prices, since a float would round a large one."""
    if isinstance(value, dict):
        return "{" + ",".join(f'"{key}":{encode(item)}' for key, item in value.items()) + "}"
    if isinstance(value, list):
        return "[" + ",".join(map(encode, value)) + "]"
    return json.dumps(value) if isinstance(value, str) else str(value)


class Feed(http.server.BaseHTTPRequestHandler):
    def do_GET(self):
        query = urllib.parse.parse_qs(urllib.parse.urlparse(self.path).query)
        after = int(query.get("after", ["0"])[0])
        page = [r for r in records[after:after + PAGE_SIZE] if r["sequence"] != options.hold_back]
        self.reply({"latest": len(records), "records": page})

    def do_POST(self):
        if self.path != "/changes":
            return self.send_error(404)
        body = self.rfile.read(int(self.headers["content-length"]))
        answer = answer_request(json.loads(body, parse_float=decimal.Decimal))
        if answer is not None:
            self.reply(answer)

    def reply(self, value):
        body = encode(value).encode()
        self.send_response(200)
        self.send_header("content-type", "application/json")
        self.send_header("content-length", str(len(body)))
        self.end_headers()
        self.wfile.write(body)

    def log_message(self, *_):
        pass


server = http.server.HTTPServer(("127.0.0.1", options.port), Feed)
timer = threading.Timer(600, server.shutdown)
timer.daemon = True
timer.start()
print(f"http://127.0.0.1:{server.server_port}", flush=True)
server.serve_forever()
