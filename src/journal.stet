// Saves the lab's rows in the data folder, and reads them back.
import bytes { Bytes }
import error
import io
import shared_state
import tasks
import server/config
import server/listener
import server/wal
import ./lab { Lab, Shared }
import ./saved { Row, Saved }

// The log is rewritten once it has grown by this much, or by the size of what's kept if that's
// more.
const checkpoint_size = 64 << 10

// One record of the log, which is saved whole or not at all.
data Entry is Bytes { rows: List<Row> }

pub port Journal {
  // Returns once every change so far is on disk.
  save() keeps within 30s -> saved | failed
}

// Returns once every change so far is saved, or else ends the relay.
pub fn save() {
  if tasks.uncanceled(30s, () => Journal.save()) is :saved { return }

  Log.line("stopping, since the data folder can't be written")
  tasks.quit(1)
}

// All but a goodbye goes through here, so that a restart can't undo what a client was told.
pub fn send(edit connection: listener.Connection, text: Str) {
  save()
  connection.send(text)
}

pub data NoFolder {}

pub NoFolder is Journal {
  fn save(self) -> Journal.save {
    if has_unsaved_rows() { mark_saved() }
    :saved
  }
}

pub data InFolder {}

pub InFolder is Journal {
  fn save(self) -> Journal.save {
    // Nothing here waits until the rows are marked, so no other change can slip in.
    if has_unsaved_rows() {
      rows = shared_state.read(Shared, Lab.unsaved_rows)
      _ = wal.write(bytes.encode(Entry { rows })) catch e {
        Log.line("{e}")
        return :failed
      }

      mark_saved()
    }

    if wal.wait_synced(wal.last_seq()) { :saved } else { :failed }
  }
}

fn has_unsaved_rows() -> Bool { shared_state.read(Shared, Lab.has_unsaved_rows) }

fn mark_saved() { shared_state.change(Shared, (lab, _) => lab.mark_saved()) }

// Locks the folder, and adds what it holds to `saved`.
pub fn open(folder: Path, edit saved: Saved) -> wal.Writer {
  var log = wal.open(folder, "lab", record => replay(edit saved, record)) catch e {
    fail unusable("{e}")
  }

  was_used = io.exists(marker(folder)) catch e { fail unusable("{e}") }
  if was_used and saved.reference is none { fail unusable("its log has been emptied or removed") }

  log.set_checkpoint_size(checkpoint_size)
  log
}

// A log whose files have been emptied looks like a new one, so this file says that there was one.
fn marker(folder: Path) -> Path { "{folder}/used" }

fn unusable(why: LogLine) -> error.Error {
  config.exit_error(1, "can't use the data folder: {why}")
}

fn replay(edit saved: Saved, record: [u8]) -> Bool {
  entry = bytes.try_decode<Entry>(record) else return false
  for row in entry.rows {
    if not saved.add(row) { return false }
  }

  true
}

// Keeps the log going while `serve` runs. It begins by rewriting it, with this run's reference.
pub fn run<E>(folder: Path, serve: fn() fails E) {
  tasks.cancel_when(
    () => {
      if not wal.checkpoint_now() { fail unusable("it can't be written") }
      io.save(marker(folder), []) catch e { fail unusable("{e}") }
      serve()
    },
    () => wal.run_writer(write_checkpoint, record => bytes.try_decode<Entry>(record) is not none),
  )
}

fn write_checkpoint(checkpoint: wal.Checkpoint) -> Bool {
  for row in shared_state.read(Shared, Lab.all_rows) {
    checkpoint.put(bytes.encode(Entry { rows: [row] }))
  }

  true
}
