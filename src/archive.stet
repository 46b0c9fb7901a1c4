// Copies the trail into a file of JSON lines for each day. It only ever adds to a file, so after a
// crash an entry may be there twice, under one number.
import io
import json
import logging
import tasks
import time
import ./engine

// Runs until it's canceled.
pub fn run(folder: Path) {
  while tasks.sleep(1s) is :woke { catch_up(folder) }
}

// Files all that's waiting. If that fails, the entries stay in the saved state for the next try.
pub fn catch_up(folder: Path) {
  loop {
    has_filed = file_oldest(folder) catch e {
      if not tasks.is_canceled() {
        logging.error("the trail can't be filed", [("reason", "{e}")])
      }

      return
    }

    if not has_filed { return }
  }
}

// Returns false if there was nothing to file.
fn file_oldest(folder: Path) -> Bool {
  // Entries are only marked as filed after the last write, and only if none failed.
  claim before io.append_lines(_, _) { engine.execute never called }
  claim before engine.execute(action) { action is :mark_filed(_) and io.append_lines never failed }

  entries = engine.unfiled_entries()
  last = entries.last() else return false
  io.make_folders(folder)
  for day, day_entries in entries.group_by(entry => time.date(entry.at)) {
    io.append_lines(
      "{folder}/{day.text()}.jsonl",
      day_entries.map(entry => "{json.encode(entry)}\n").join(""),
    )
  }

  engine.execute(:mark_filed(last.number))  // This has to come last, or a crash could lose them.
  true
}
