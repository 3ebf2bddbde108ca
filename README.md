# councilfeed
This Stet package keeps an agency's listings in step with a council's feed of numbered changes, or *records*: new listings, price changes, withdrawals and sales. It applies them in order to a local copy, the *book*, and stops at a gap until the missing record arrives. You can edit a listing and send the edit to the council. If a record clashes with your edit, the book keeps a *notice* until a person settles it.

## Try it
Run these commands in this folder. They use a demo agency and a small council, and the comments show what the agency prints.

```sh
stet build demo/main.stet -o tmp/demo; rm -rf tmp/agency
python3 demo/council.py --hold-back 3 & sleep 1
tmp/demo sync
# applied 2, checkpoint 2, waiting for record 3
tmp/demo price mill 420000
tmp/demo send
# mill (repriced to 420000.00): stale, so sync first
kill $!; wait; python3 demo/council.py & sleep 1
tmp/demo sync
# applied 2, checkpoint 4, caught up
# conflict on mill: our price 420000.00 was kept over record 3 (repriced to 380000.00)
tmp/demo dismiss
# conflict on mill: our price 420000.00 was kept over record 3 (repriced to 380000.00)
tmp/demo send
# mill (repriced to 420000.00): accepted as 5
kill $!
```

## Use it in your program
Run `stet add PATH/TO/THIS/FOLDER council/councilfeed`, and put this line below its entry in your package.stet:

      may use files, tasks, grants.Site, Clock

Your program chooses the council's host and the folder, and the package can reach nothing else. List both in your own limits, as in `may connect to 127.0.0.1:8047` and `may edit listings`.

### Sync
This program syncs with the demo's council. It can run unattended, since notices stay in the book until they're dismissed.

```stet
import council/councilfeed { Council, Store }
import council/councilfeed/folder_store { FolderStore }
import council/councilfeed/web_council { WebCouncil }
import grants
import web

fn main() {
  api = web.Client { site: web.site("http://127.0.0.1:8047") }
  pages = grants.get("/records").allow_extra([], ["after"]).max_calls(Int.max_value())
  store = FolderStore { folder: grants.writable("listings") }

  with grants.Site = grants.allow(api, [pages]), Council = WebCouncil {}, Store = store {
    report = councilfeed.sync()
    Console.print("at record {report.checkpoint}: {report.stop}")
    for notice in report.notices { Console.print("please check: {notice}") }
  }
}
```

A sync saves all that it applied, and `report.stop` says why it went no further. That's `:caught_up`, `:gap(n)`, `:disputed(n)` if it got two different records with one number, `:council_behind(n)` if the feed ends before your checkpoint, or `:outage(why)`. None of these is a failure, so just sync again later. To look before saving, call `pull()`, and then `commit()` or `cancel()` its batch.

`load()` returns the book, which has `checkpoint`, `notices`, `listing_ids()`, `listing(id)`, `council_listing(id)`, `edits(id)` and `pending_edits()`. Ids and addresses are kept as the council sent them, so pass one through `printable` before you print it. Notices, errors and reports already do.

### Edit
`edit_listing("mill", :price(420_000), Clock.now())` saves an edit of the `:address`, `:price` or `:status` of a house that the council has listed. The listing shows your edit, which is *pending* while the council has another value. `drop_edit("mill", :price)` goes back to the council's value, but doesn't undo a send.

An edit that's too old is refused, and nothing is saved:
- It fails with `LateEdit` if its field's *last change* is dated after it and gave another value. That's the highest-numbered applied record that gave the field a value.
- Otherwise it fails with `OutdatedEdit` if the field's saved edit, pending or not, is dated after it and has another value. With the same value it succeeds, and the later date stays.

### Send
Only `send()` sends anything. To call it, import `Inbox` too, and add this to the `main` above:

```stet
body = grants.json_body([:text("listing_id"), :any("seen"), :any("changes")])
changes = grants.post("/changes", body).max_calls(Int.max_value())

with grants.Site = grants.allow(api, [changes]), Inbox = WebCouncil {}, Store = store {
  report = councilfeed.send()
  for listing in report.listings { Console.print("{listing}") }
  if report.save_error is some(e) { Console.print("can't keep the refusals: {e}") }
}
```

A send makes at most one request for each listing with pending edits, and reports an `outcome` for each:

| Outcome | What happened |
|-|-|
| `:accepted(n)` | The changes were published, and the last is record n. The edits stay pending until a sync brings those records. |
| `:stale` | The listing has a record above your checkpoint, or the feed ends below it. Sync first. |
| `:refused(why)` | Nothing was published. The edits stay, and the refusal is saved as a notice, unless the report has a `save_error`. |
| `:unconfirmed(why)` | There was no usable answer, so the changes may have been published. It's safe to send again. |
| `:not_tried` | An earlier listing was unconfirmed, which ends the requests. |
| `:held` | The listing has a conflict or a refusal, about any field, that hasn't been dismissed. |
| `:unsendable` | Only its address is pending, and sending that would put a sold or withdrawn house back on the market. |

### Settle a notice
Leave this step to a person. Dismissing a conflict lifts the hold and leaves your edit in place, so the next send may overwrite the other agency's record, even a sale. To let that record stand, call `drop_edit` first.

```stet
import council/councilfeed { Notice, Store }
import council/councilfeed/folder_store { FolderStore }
import grants
import io

fn main() {
  with Store = FolderStore { folder: grants.writable("listings") } {
    var settled = List<Notice>()
    for notice in councilfeed.load().notices {
      // Unlike Console.print, this fails if the text can't be written, so nothing is cleared unseen.
      io.write_stdout("{notice}\nDismiss it? [y/N] ")
      if io.read_stdin_line(1024) is some(answer) and answer == "y" { settled.push(notice) }
    }

    councilfeed.dismiss(settled)
  }
}
```

### If a call fails
After `:busy`, someone else saved first and nothing has changed, so call it again. After `:not_confirmed`, the save happened either in full or not at all. `:not_loaded` means that the book couldn't be read. A call to the council or the store may take up to 60 s, and the `web.Client` has its own shorter `timeout`.

## What the notices mean
A `:conflict` has the `record`, your `local` edit and an `outcome`:

| The record | Your edit is newer, or as new | Your edit is older |
|-|-|-|
| gives the field another value | `:edit_kept` | `:edit_replaced`, with no conflict if the council already had your value |
| gives it the same value | no conflict | no conflict |
| changes another field | `:both_apply`, with no conflict if the record is quiet | no conflict |

A record is *quiet* if the listing, with your edits on top, shows the same just after it as just before, as when a change that you sent comes back. `:edit_kept` is reported even then, because your next send would overwrite the value that your edit hides.

A `:returned_value` says that a record brought back a value that you had *taken back*, by dropping or replacing a pending edit, sent or not. The book remembers those until the field's next record. If that makes the field show one, you get this notice, unless there's a conflict over that field.

A `:refusal` has the council's reason for refusing a send. An `:unknown_listing` is a record for a house that was never listed, which counts as applied and changes no listing.

## Limits
These can harm a listing, or stop it from being sent:
- An edit that's saved after a sync can overwrite an earlier-dated sale with no notice, even if its author never saw the sale. Save offline edits before you sync, or check `council_listing(id)` first.
- An address is sent as a new listing, so it can undo a sale that you save just afterwards. There's a conflict, and you have to enter the sale again with a new date.
- An edit or a record that's dated far ahead blocks other edits of its field. Drop the edit, or ask the council for a new record with the right date.
- A pending price is still sent for a house that has since been sold. Check `pending_edits()` before you send, and drop it.
- A listing that's always unconfirmed stops the later ones from being sent, until you drop its edits.
- A book from before last changes were kept doesn't refuse a late edit until the field's next record. A feed that starts its numbers again gives `:council_behind` until it reaches your checkpoint, and its earlier records are never applied. Either can let a send relist a sold house. Sync into an empty folder, and enter your pending edits again.

These affect the book and the feed:
- Damage that leaves a valid book isn't noticed. A missing book is taken for a new one, and is rebuilt without its edits and notices. Keep backups.
- A canceled sync keeps none of its pages, and fails with `:not_loaded`. Allow it enough time for the whole backlog.
- Separate pulls aren't compared, so another version of a record that's already applied is ignored with no notice.
- Half a surrogate pair is read as U+FFFD, so two ids that differ only there become one listing.
- Older books still load, but a value that was taken back before those were remembered can return with no notice. An older version can't load a book that has something new to it, such as a last change, a refusal, or a taken-back value or its notice.
- `FolderStore` rewrites one JSON file at each save. With 500,000 listings, that was 120 MB and an edit took 0.6 s. To use your own database or transport, implement a port in ports.stet.

## Test your program
`with councilfeed` gives a test a stand-in council and a store in memory. Inside `simulate`, both also fail by themselves.

```stet
import council/councilfeed { Council, Offer }

test "a sale waits for the record before it" with councilfeed {
  Council.publish("mill", :listed(Offer { address: "1 Mill Lane", price: 400_000 }), Clock.now())
  Council.publish("mill", :repriced(380_000), Clock.now())
  Council.publish("mill", :sold(375_000), Clock.now())
  Council.repeats = true
  Council.order = :reversed  // or :shuffled(seed: 7)
  Council.page_size = 2

  Council.hold_back(2)
  expect councilfeed.sync().stop == :gap(2)

  Council.release(2)
  Council.go_down()  // or go_down(after_pages: 1)
  expect councilfeed.sync().stop is :outage(_)

  Council.come_back()
  expect councilfeed.sync().checkpoint == 3
  expect councilfeed.load().listing("mill")?.status == :sold(375_000)
}
```

The stand-in takes sends too, and dates their records by `Council.date`, which starts at the epoch. To make one go wrong, call `Council.lose_next_answer()`, or `Council.refuse(id, reason)`, which lasts until `Council.allow(id)`.

## What the council serves
`GET /records?after=N` returns the next few records, and the highest number that the council has given out. A page that can't be read in full counts as an outage. So does one over 16 MiB, unless you raise that with your rule's `with_limits`.

```json
{"latest": 4, "records": [
  {"sequence": 1, "listing_id": "mill", "at": "2027-01-04T09:00:00Z",
   "change": {"listed": {"address": "1 Mill Lane", "price": 400000}}},
  {"sequence": 2, "listing_id": "mill", "at": "2027-01-05T09:00:00Z", "change": {"repriced": 380000}},
  {"sequence": 3, "listing_id": "mill", "at": "2027-01-06T09:00:00Z", "change": "withdrawn"},
  {"sequence": 4, "listing_id": "mill", "at": "2027-01-07T09:00:00Z", "change": {"sold": 375000}}
]}
```

`POST /changes` asks the council to publish all of a listing's changes or none, and to date them itself. `seen` is the book's checkpoint.

```json
{"listing_id": "mill", "seen": 2, "changes": [{"repriced": 420000.00}]}
```

It answers `{"accepted": 3}`, `{"refused": "why"}`, or `"stale"` if the listing has a record above `seen` or the feed ends below it. Any other body, or a status that isn't 2xx, leaves the listing unconfirmed. So does a request over 1 MiB, unless you raise that with your body rule's `with_max_size`.

## What's proved
- **Order.** A batch's records run on from the saved checkpoint without a break, so none is applied twice or after a gap. Each came from the council, and no page of that pull contradicted it. The reason for stopping is true to the council's answers.
- **The book.** A batch changes the listings, edits, last changes and taken-back values just as its records require. It keeps the earlier notices, and adds just those that the rules above call for. An older record never overwrites an edit, and no edit gives way unreported, unless the council had its value.
- **Saving.** A pull or a canceled batch saves nothing. A commit saves the book and its checkpoint in one call to the store, and a sync reports only a checkpoint and notices that were saved. Each save has the next revision, and a store that can't be read is never taken for an empty one. No number in a page or a saved book makes a call overflow.
- **Edits.** Editing, dropping and dismissing change only what they're asked to, apart from remembering a taken-back value. An edit is refused as late or outdated exactly when it is, and then nothing is saved. No edit replaces a newer one, or hides a newer last change that the book knows of.
- **Sends.** Only `send` calls the `Inbox`. A request has the checkpoint of the book that the send began with, and only values that its listing shows there. It's never for a held listing. No listing gets two calls, and none follows one that wasn't answered. The report has the right outcome for each listing, and a send saves nothing but its new refusals.
- **`FolderStore`** takes its lock and checks the file's revision before it writes, and answers `saved` only after the write has succeeded. A book that it loads from a file that it wrote is the one that it saved.
- **The demo** only dismisses a notice that it has written out.

Each proof is about one call, and takes the council's and the store's answers as they come, so none shows that either tells the truth or keeps its rules. They assume that your providers don't call the ports or this package, that Stet's libraries are right, and that memory and time don't run out. Most say nothing about a call that panics, is canceled or never ends.

The numbers and prices in a page or a saved book are checked as they're read, and so is that no saved field has two different edits or a late one.

## What's only tested
- A save is all or nothing and outlasts a power cut, the lock is held until it ends, and tasks and processes don't overwrite each other.
- `FolderStore` reads a file's revision correctly, accepts a good save or load, and refuses an invalid file. Older books load with all that they had.
- No change is published twice and no unseen record is overwritten, with a council that keeps its rules.
- A notice is added only once, a `:not_tried` listing got no request, a send tries a busy store again, and a download ends even if the feed keeps growing.
- A program that never sends needs no grant for it. That test is slow, so run `sh slow/never_sends.sh` by hand.
- No program in this file clears a notice unless it was written out and a person said so.
- Tests alone also cover `WebCouncil`, the stand-ins, the rest of the demo, all wording, and the order of ids, notices, pending edits and requests.
