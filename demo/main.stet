// An agency's command for keeping its listings in step. COUNCIL_URL names the feed, and DATA the
// folder for the listings.

import cli
import councilfeed { Council, Inbox, Notice, Price, Store, printable }
import grants
import io
import settings
import web
import councilfeed/folder_store { FolderStore }
import councilfeed/web_council { WebCouncil }

// Keeps listings in step with a council's feed.
data Agency { command: Command }

type Command =
  | sync                            // apply the council's new records
  | list                            // show the listings
  | price(id: Text, amount: Price)  // change a listing's price here
  | revert(id: Text)                // go back to the council's price
  | pending                         // show the edits that the council doesn't have
  | send                            // send those edits to the council
  | dismiss                         // show the notices and clear them

Agency is cli.Cli { command as "COMMAND" }

// No notice is cleared unless this run has written it out. Console.print wouldn't do, since it
// returns even if its text is lost.
claim before councilfeed.dismiss(notices) {
  every notice in notices {
    any io.write_stdout(line) returned _ { line == line_of(notice).bytes }
  }
}

fn main() -> u8 {
  agency = cli.read<Agency>("agency") catch e { return cli.report(e) }
  folder = grants.writable(settings.path("DATA") else "tmp/agency")
  with Store = FolderStore { folder } {
    match agency.command {
      :sync => return sync_with_council()
      :list => print_listings()
      :price(id, amount) => councilfeed.edit_listing(id, :price(amount), Clock.now())
      :revert(id) => councilfeed.drop_edit(id, :price)
      :pending => print_pending_edits()
      :send => return send_to_council()
      :dismiss => dismiss_notices()
    }
  }

  0
}

fn council() -> web.Client {
  web.Client { site: web.site(settings.url("COUNCIL_URL") else "http://127.0.0.1:8047") }
}

// Returns 0 if it caught up, and 3 if it has to be run again later.
fn sync_with_council() -> u8 {
  // The package can ask this host for pages of records, and can send nothing else.
  pages = grants.get("/records").allow_extra([], ["after"]).max_calls(Int.max_value())
  report = with grants.Site = grants.allow(council(), [pages]), Council = WebCouncil {} {
    councilfeed.sync()
  }

  Console.print("applied {report.applied.size}, checkpoint {report.checkpoint}, {report.stop}")
  for notice in report.notices { Console.print(notice.text()) }
  if report.stop is :caught_up { 0 } else { 3 }
}

// Returns 0 if every listing was accepted or none was pending, and otherwise 3.
fn send_to_council() -> u8 {
  body = grants.json_body([:text("listing_id"), :any("seen"), :any("changes")])
  changes = grants.post("/changes", body).max_calls(Int.max_value())
  report = with grants.Site = grants.allow(council(), [changes]), Inbox = WebCouncil {} {
    councilfeed.send()
  }

  for listing in report.listings { Console.print(listing.text()) }
  if report.save_error is some(e) { Console.print("can't keep the refusals: {e}") }
  if report.listings.all(listing => listing.outcome is :accepted(_)) { 0 } else { 3 }
}

// Another run's sync may have saved notices that nobody has seen.
fn dismiss_notices() {
  notices = councilfeed.load().notices
  for notice in notices { io.write_stdout(line_of(notice)) }
  councilfeed.dismiss(notices)
}

fn line_of(notice: Notice) -> Text { "{notice}\n" }

fn print_pending_edits() {
  for pending in councilfeed.load().pending_edits() { Console.print(pending.text()) }
}

fn print_listings() {
  book = councilfeed.load()
  for id in book.listing_ids() {
    listing = book.listing(id) else panic("each id has a listing")
    Console.print(
      "{printable(id)}: {printable(listing.address)}, {listing.price}, {listing.status}"
    )
  }
}
