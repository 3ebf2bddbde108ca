#!/bin/sh
# A program with its own connection and store, which never sends, grants the package nothing. That
# goes for its tests with the stand-ins too.
set -e

package=$PWD
work=$(mktemp -d)
trap 'rm -rf "$work"' EXIT
stet new "$work/agency" tool empty > /dev/null
cd "$work/agency"

cat > src/main.stet <<'END'
import council/councilfeed { Book, Checkpoint, Council, Page, Store }

type QuietCouncil {}

QuietCouncil is Council {
  fn records_after(self, checkpoint: Checkpoint) -> Council.records_after {
    :page(Page { latest: checkpoint, records: [] })
  }
}

type EmptyStore {}

EmptyStore is Store {
  fn load(self) -> Store.load { :empty }
  fn save(self, _book: Book) -> Store.save { :busy }
}

fn main() {
  with Council = QuietCouncil {}, Store = EmptyStore {} {
    Console.print("{councilfeed.sync().stop}")
  }
}
END

cat > src/main.tests <<'END'
test "a sync needs no grant" with councilfeed {
  Council.publish("mill", :withdrawn, Moment.epoch())
  expect councilfeed.sync().checkpoint == 1
}
END

stet add "$package" council/councilfeed
stet test
[ "$(stet run src/main.stet)" = "caught up" ]
