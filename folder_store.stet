// Keeps the book as one JSON file, in a folder that the program lends. Several tasks or processes
// may share the folder.

pub module

import grants
import io
import json { Json }
import ./councilfeed { Book, Store }

const book_file = "book.json"
const lock_file = "book.lock"

// The folder is made at the first save.
pub type FolderStore { pub folder: grants.Writable }

pub FolderStore is Store {
  fn load(self) -> Store.load uses files.read, files {
    claim never uses files except [files.read, grants.Writable.sync_parent]
    claim (result is :empty) == last FolderStore.read(_) returned none
    claim if result is :found(book) {
      grants.Writable.sync_parent(_, book_file) returned _
        and last FolderStore.read(_) returned some(saved)
        and every written: Book {
          if json.spells(saved, written) { book == written }
        }
    }

    contents = @read() catch e { return :failed(e.unquoted()) }
    saved = contents else return :empty

    // Whoever saved it may have crashed before it was durable, and a power cut would then take back
    // a checkpoint that the caller has seen.
    @folder.sync_parent(book_file) catch e { return :failed(e.unquoted()) }
    :found(json.decode_saved<Book>(saved) catch e { return :failed(describe_damage(e)) })
  }

  fn save(self, book: Book) -> Store.save uses files {
    // The file is only replaced by the next revision, which is tested after taking the lock.
    claim grants.File.lock.calls.size <= 1
    claim before FolderStore.saved_revision(_) { last grants.File.lock(_, :exclusive) returned _ }
    claim before grants.Writable.save(_, name, contents) {
      name == book_file
        and json.spells(contents, book)
        and last FolderStore.saved_revision(_) returned revision
        and revision == book.revision - 1
    }

    claim never uses files except [
      files.read,
      grants.Writable.make_folders,
      grants.Writable.with_open,
      grants.File.lock,
      grants.Writable.save,
    ]

    claim if result is :saved { grants.Writable.save returned _ }
    claim if result is :busy { grants.Writable.save never called }

    @save_with_lock(book) catch e {
      match e {
        io.Error(failure) => :failed(failure.unquoted())
        json.Error(damage) => :failed(describe_damage(damage))
      }
    }
  }
}

// The lock keeps anyone else from saving between the test of the revision and the write.
fn FolderStore.save_with_lock(self, book: Book) -> Store.save {
  @folder.make_folders(".")
  @folder.with_open(lock_file, lock => {
    lock.lock(:exclusive) catch io.Error { reason: :busy, .. } { return :busy }
    if @saved_revision() != book.revision - 1 { return :busy }
    @folder.save(book_file, json.encode(book))
    Store.save.saved
  })
}

data Header is Json { revision: Int }

fn FolderStore.saved_revision(self) -> Int {
  claim if succeeds {
    last FolderStore.read(_) returned contents and match contents {
      some(saved) => json.decode<Header>(saved).revision == result
      none => result == 0
    }
  }

  saved = @read() else return 0
  json.decode<Header>(saved).revision
}

// Returns none if nothing has been saved yet.
fn FolderStore.read(self) -> List<u8>? {
  claim if succeeds {
    match result {
      some(contents) => any grants.Readable.read(_, name, _) returned found {
        name == book_file and found == contents
      }
      none => any grants.Readable.read(_, name, _) failed problem {
        name == book_file and problem.reason is :missing
      }
    }
  }

  @folder.readable.read(book_file) catch io.Error { reason: :missing, .. } { none }
}

fn describe_damage(damage: json.Error) -> Text { "{book_file} isn't a valid book: {damage}" }

// Nothing is lost in the file, such as the part of a second that makes an edit the newer one.
pub proof fn book_reads_back(book: Book) {
  claim json.try_decode<Book>(json.encode(book)) == book

  // This is the reader that a load uses.
  claim json.decode_saved<Book>(json.encode(book)) == book
}
