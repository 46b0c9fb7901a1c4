// Copies the trail into a file of JSON lines for each day. It only ever adds to a file, so if
// filing is cut short or fails, an entry may be there more than once, under one number.
import io
import json { Json }
import logging
import tasks
import time
import server/config
import ./engine

// Only saved entries are filed, so one that the state lacks means that the state was lost, or came
// from a backup. It would send old orders, take old reports again and reuse the entries' numbers.
pub fn refuse_older_state(folder: Path) {
  if last_filed_number(folder) > engine.last_entry_number() {
    fail config.exit_error(
      4,
      "the saved state is older than the trail, so its orders may be too. See README.md, Lost data",
    )
  }
}

// Runs until it's canceled.
pub fn run(folder: Path) {
  while tasks.sleep(1s) is :woke { catch_up(folder) }
}

// Files all that's waiting. If that fails, the entries stay in the saved state for the next try.
pub fn catch_up(folder: Path, lock_wait: Duration = forever) {
  loop {
    has_filed = file_oldest(folder, lock_wait) catch e {
      if not tasks.is_canceled() {
        logging.error("the trail can't be filed", [("reason", "{e}")])
      }

      return
    }

    if not has_filed { return }
  }
}

// Returns false if there was nothing to file.
fn file_oldest(folder: Path, lock_wait: Duration) -> Bool {
  // Entries are only marked as filed after the last write, and only if none failed.
  claim before io.append_lines(_, _) { engine.execute never called }
  claim before engine.execute(action) { action is :mark_filed(_) and io.append_lines never failed }

  // None is marked that came in during the writing.
  claim before engine.execute(action) {
    last engine.unfiled_entries returned taken
      and taken.last() is some(newest)
      and action == :mark_filed(newest.number)
  }

  entries = engine.unfiled_entries()
  last = entries.last() else return false
  io.make_folders(folder)
  for day, day_entries in entries.group_by(entry => time.date(entry.at)) {
    io.append_lines(
      "{folder}/{day.text()}.jsonl",
      day_entries.map(entry => "{json.encode(entry)}\n").join(""),
      wait: lock_wait,
    )
  }

  engine.execute(:mark_filed(last.number))  // This has to come last, or a crash could lose them.
  true
}

// Any day's file may have it, since the date can be set back. What can't be read is passed over, so
// that a broken archive doesn't keep the dam from resuming.
fn last_filed_number(folder: Path) -> Int {
  names = io.list_names(folder) catch e {
    if e.reason is not :missing { log_unreadable(e) }
    return 0
  }

  var highest = 0
  for name in names.filter(name => name.ends_with(".jsonl")) {
    number = last_number_in("{folder}/{name}") catch e {
      log_unreadable(e)
      continue
    }

    highest = max(highest, number)
  }

  highest
}

fn log_unreadable(failure: io.Error) {
  logging.error("the state can't be checked against the trail", [("reason", "{failure}")])
}

data Numbered { number: Int }

Numbered is Json

// Reads just enough of the file's end to find a whole line. Returns 0 if there's none.
fn last_number_in(path: Path) -> Int {
  file = io.open(path)
  var from: Int = file.size(), tail = List<u8>()
  while from > 0 {
    size = min(from, tail.size + 4096)
    from -= size
    tail = (file.read_exact(from, size) else fail file.error(:changed)) + tail
    whole = tail.utf8_lossy().lines().filter_map(line => json.try_decode<Numbered>(line))
    if whole.last() is some(last) { return last.number }
  }

  0
}
