// What the tests share. A file that uses these provides its own FakeDisk and Registry.

import io
import json
import keywatch { Alert, Checkpoint, Finding, Report, Watchlist }
import system { FakeDisk, OpenFile }
import ../demo/main as demo

with Fs, Disk, FileInfo, FileControl = FakeDisk.new()

// It's a port, so that a test can see what the registry was asked.
pub port Registry {
  accepts(key: Str, value: Str) readonly -> Bool
}

pub type FakeRegistry = like_the_demo | rejecting_bad | accepting_all

pub FakeRegistry is Registry {
  fn accepts(self, key: Str, value: Str) -> Bool {
    match self {
      :like_the_demo => demo.is_expected(key, value)
      :rejecting_bad => value != "bad"
      :accepting_all => true
    }
  }
}

// The demo's keys, and two short ones for the tests that count bytes.
pub const usual_keys: List<Text> = ["tls", "mode", "workers", "a", "b"]

pub fn scan_log(from: Checkpoint = Checkpoint(), keys: [Text] = usual_keys) -> Report {
  keywatch.scan(io.open("log"), from, Watchlist(keys), Registry.accepts)
}

// Gives the log these contents, and scans it.
pub fn scan_of(
  contents: [u8],
  from: Checkpoint = Checkpoint(),
  keys: [Text] = usual_keys,
) -> Report {
  Fs.write_file("log", contents)
  scan_log(from, keys)
}

pub fn add(text: Str, to: Path = "log") { io.open_to_write(to).add(text) }

pub fn shown<T: Shown>(findings: [T]) -> List<Text> { findings.map(finding => "{finding}") }

// The checkpoint that the next run would load, if this one were saved.
pub fn reloaded(checkpoint: Checkpoint) -> Checkpoint {
  json.decode_saved<Checkpoint>(json.encode(checkpoint))
}

pub fn rejected(line_number: Size, key: Text, value: Text) -> Finding {
  :alert(Alert { line_number, key, value, reason: :rejected })
}

pub fn repeated(line_number: Size, key: Text, value: Text) -> Finding {
  :alert(Alert { line_number, key, value, reason: :repeated })
}

pub type Write = overwrite(name: Text, contents: Text) | append(name: Text, text: Text)

// A disk on which another program writes just before one of the reads or requests for a size,
// counting from 1. With no writes, it only counts those calls.
pub data SharedDisk { before_call: Int = 0, writes: List<Write> = [], calls: Int = 0 }

fn SharedDisk.count_call(edit self) {
  @calls += 1
  if @calls != @before_call { return }
  for write in @writes {
    match write {
      :overwrite(name, contents) => Fs.write_file(name, contents)
      :append(name, text) => Fs.write_file(name, concat([Fs.files.get(name) else [], text]))
    }
  }
}

fn SharedDisk.read(edit self, f: OpenFile, at: Int, edit into: [u8]) -> Int {
  @count_call()
  :ok(count) = Disk.read_at(f, at, edit into) else panic("the fake disk has no faults here")
  count
}

pub SharedDisk is Disk {
  fn size(edit self, f: OpenFile) -> Disk.size {
    @count_call()
    Disk.size(f)
  }

  fn read_at(edit self, f: OpenFile, at: Int, edit into: [u8]) -> Disk.read_at {
    :ok(@read(f, at, edit into))
  }

  fn read_at_yielding(edit self, f: OpenFile, at: Int, edit into: [u8]) -> Disk.read_at_yielding {
    :ok(@read(f, at, edit into))
  }

  forward open, open_like, open_to_change, open_above, save_target, draft, draft_in_turn
  forward draft_like, create_to_replace, publish, copy_range, write_at, sync, sync_yielding, resize
  forward reserve, truncate_and_reopen, stat_file, lock, is_locked, sync_parent, unlink
  forward keep_open, free_space, close, real_path
}
