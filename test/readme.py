#!/usr/bin/env python3
"""Builds README.md's examples as they're written, and runs them against a council on loopback."""
import http.server
import json
import os
import pathlib
import re
import subprocess
import tempfile
import threading
import urllib.parse

# The examples can't edit a listing, so this does.
WITHDRAW = """\
import council/councilfeed { Store }
import council/councilfeed/folder_store { FolderStore }
import grants
import time

fn main() {
  at = time.parse("2027-01-04T10:00:00Z") else panic("that's a time")
  with Store = FolderStore { folder: grants.writable("listings") } {
    councilfeed.edit_listing("mill", :status(:withdrawn), at)
  }
}
"""

records = []
requests = []


def publish(change, clock, listing_id="mill"):
    number, at = len(records) + 1, f"2027-01-04T{clock}:00Z"
    records.append({"sequence": number, "listing_id": listing_id, "at": at, "change": change})


class Council(http.server.BaseHTTPRequestHandler):
    def do_GET(self):
        after = int(urllib.parse.parse_qs(urllib.parse.urlparse(self.path).query)["after"][0])
        self.reply({"latest": len(records), "records": records[after:]})

    def do_POST(self):
        requests.append(json.loads(self.rfile.read(int(self.headers["content-length"]))))
        self.reply({"accepted": len(records) + 1})

    def reply(self, value):
        body = json.dumps(value).encode()
        self.send_response(200)
        self.send_header("content-length", str(len(body)))
        self.end_headers()
        self.wfile.write(body)

    def log_message(self, *_):
        pass


server = http.server.HTTPServer(("127.0.0.1", 0), Council)
threading.Thread(target=server.serve_forever, daemon=True).start()

# A program has to be inside the package's folder to import it without `stet add`.
pathlib.Path("tmp").mkdir(exist_ok=True)
scratch = tempfile.TemporaryDirectory(dir="tmp", prefix="readme_")
work = pathlib.Path(scratch.name).resolve()


def build(name, source):
    source = source.replace("import council/", "import ")
    source = source.replace("127.0.0.1:8047", f"127.0.0.1:{server.server_port}")
    (work / f"{name}.stet").write_text(source)
    subprocess.run(["stet", "build", work / f"{name}.stet", "--dev", "-o", work / name], check=True)
    return work / name


def with_sending(example):
    """Adds the sending example to the end of this one's main, as README.md says to."""
    [sending] = [block for block in examples if "councilfeed.send()" in block]
    indented = re.sub(r"(?m)^(?=.)", "  ", sending)
    return example.replace("Council, Store", "Council, Inbox, Store").removesuffix("}\n") + indented + "}\n"


readme = pathlib.Path("README.md").read_text()
examples = re.findall(r"(?s)```stet\n(.*?)```", readme)
programs = {block: build(f"example_{n}", block) for n, block in enumerate(examples) if "fn main" in block}
sync = programs[examples[0]]
[dismiss] = [program for block, program in programs.items() if "dismiss(" in block]
sync_and_send = build("sync_and_send", with_sending(examples[0]))
withdraw = build("withdraw", WITHDRAW)


def run(program, agency, typed=""):
    done = subprocess.run(program, cwd=agency, input=typed, stdout=subprocess.PIPE, text=True, check=True)
    return done.stdout.splitlines()


def agency_that_withdrew_mill():
    records.clear()
    requests.clear()
    publish({"listed": {"address": "1 Mill Lane", "price": 400000}}, "09:00")
    agency = pathlib.Path(tempfile.mkdtemp(dir=work))
    run(sync, agency)
    run(withdraw, agency)
    return agency


def saved_notices(agency):
    return json.loads((agency / "listings/book.json").read_text())["notices"]


def expect(found, expected):
    assert found == expected, f"expected {expected}, but got {found}"


def test_the_demo_prints_what_its_comments_show():
    [commands] = re.findall(r"(?s)```sh\n(.*?)```", readme)
    port = os.environ.get("PORT", "8047")
    folder = os.path.relpath(work)

    # It gets a folder and a port of its own, and waits for the council however slowly that starts.
    script = (commands.replace("tmp/", f"{folder}/")
              .replace("-o ", "> /dev/null -o ")
              .replace("council.py", f"council.py --port {port} > {folder}/ready")
              .replace("sleep 1", f"read -r _ < {folder}/ready"))
    os.mkfifo(work / "ready")
    env = {**os.environ, "COUNCIL_URL": f"http://127.0.0.1:{port}", "DATA": str(work / "agency")}
    done = subprocess.run(["sh", "-c", script], env=env, stdout=subprocess.PIPE, text=True, check=True)
    expect(done.stdout.splitlines(), re.findall(r"(?m)^# (.*)", commands))


def test_a_sold_house_is_held():
    agency = agency_that_withdrew_mill()
    publish({"sold": 390000}, "09:30")
    for _ in range(2):
        expect(run(sync_and_send, agency), [
            "at record 2: caught up",
            "please check: conflict on mill: our status withdrawn was kept over record 2 (sold for 390000.00)",
            "mill: held until its notices are dismissed",
        ])
    expect(requests, [])


def test_no_example_clears_a_notice_by_itself():
    for program in [*programs.values(), sync_and_send]:
        for change, clock, listing_id in [
            ({"sold": 390000}, "09:30", "mill"),      # Our edit is kept.
            ({"sold": 390000}, "11:00", "mill"),      # It gives way.
            ({"repriced": 380000}, "09:30", "mill"),  # Both apply.
            ("withdrawn", "09:30", "barn"),           # That listing is unknown.
        ]:
            agency = agency_that_withdrew_mill()
            publish(change, clock, listing_id)
            run(sync, agency)
            notices = saved_notices(agency)
            expect(len(notices), 1)
            run(program, agency)
            expect(saved_notices(agency), notices)


def agency_with_two_notices():
    agency = agency_that_withdrew_mill()
    publish({"sold": 390000}, "09:30")
    publish("withdrawn", "09:30", "barn")
    run(sync, agency)
    return agency


def test_a_person_chooses_what_is_dismissed():
    agency = agency_with_two_notices()
    conflict, _ = saved_notices(agency)
    expect(run(dismiss, agency, typed="\ny\n"), [
        "conflict on mill: our status withdrawn was kept over record 2 (sold for 390000.00)",
        "Dismiss it? [y/N] record 3 (withdrawn) is for barn, which isn't listed",
        "Dismiss it? [y/N] ",
    ])
    expect(saved_notices(agency), [conflict])

    run(dismiss, agency, typed="y\n")
    expect(run(sync_and_send, agency), ["at record 3: caught up", "mill (withdrawn): accepted as 4"])


def test_nothing_is_dismissed_if_it_cannot_be_written():
    for output in ["> /dev/full", ">&-"]:
        agency = agency_with_two_notices()
        notices = saved_notices(agency)
        command = ["sh", "-c", f'"$0" {output} 2> /dev/null', dismiss]
        expect(subprocess.run(command, cwd=agency, input=b"y\ny\n").returncode, 1)
        expect(saved_notices(agency), notices)


with scratch:
    test_the_demo_prints_what_its_comments_show()
    test_no_example_clears_a_notice_by_itself()
    test_a_sold_house_is_held()
    test_a_person_chooses_what_is_dismissed()
    test_nothing_is_dismissed_if_it_cannot_be_written()
