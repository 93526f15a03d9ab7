// The topo's file.
import file_changes
import io
import json
import ./topo { Problem, Topo }

pub type Unreadable { pub reason: LogLine }

pub type TopoFile {
  path: Path,
  // What the file held when it was last seen, or none if it was missing.
  known: List<u8>?,
  // What this editor last tried to write, if anything. A save that fails may still have reached the
  // file, so that isn't someone else's change.
  attempted: List<u8>?,
  // The topo that doesn't need saving. It's none after a save or a sync has failed.
  settled: Topo?,
}

pub fn to_json(sketch: Topo) -> Text { json.encode(sketch) + "\n" }

pub fn from_json(bytes: [u8]) -> Topo {
  claim if succeeds {
    result.is_one_line() and topo.are_apart(result.climbs, result.positions())
  }

  sketch = json.decode_saved<Topo>(bytes) catch e { fail Unreadable { reason: "{e}" } }
  sketch.check() catch Problem(problem) { fail Unreadable { reason: problem.message } }
  sketch
}

// A missing file gives a blank topo, and isn't created until there's something to save.
pub fn open(path: Path) -> (TopoFile, Topo) {
  known = file_changes.snapshot(path).bytes
  sketch = if known is some(bytes) { from_json(bytes) } else { Topo.blank() }
  var file = TopoFile { path, known, attempted: none, settled: sketch }

  // A run that was killed during a save may have left a file that isn't on the disk yet.
  if known is not none {
    io.sync_parent(path) catch _ { file.settled = none }
  }

  (file, sketch)
}

pub fn TopoFile.needs_saving(self, sketch: Topo) -> Bool { @settled != sketch }

// Fails with `changed` rather than write over what someone else has saved.
pub fn TopoFile.save(edit self, sketch: Topo) {
  claim never uses files except [file_changes.snapshot, file_changes.Snapshot.replace_if_unchanged]
  claim before file_changes.Snapshot.replace_if_unchanged(seen, _, bytes) {
    (seen.bytes == old @known or (seen.bytes is not none and seen.bytes == old @attempted))
      and bytes == to_json(sketch).bytes
  }

  // It never reports a save that didn't happen.
  claim if succeeds and (old self).needs_saving(sketch) {
    file_changes.Snapshot.replace_if_unchanged returned _
  }

  // After a failure, a save is owed whatever the user changes or undoes.
  claim if fails {
    every later: Topo { @needs_saving(later) }
  }

  // Work that was saved here may have been written over since, so that's worth a look too.
  is_owed = @needs_saving(sketch)
  if not is_owed and @attempted is none { return }

  @settled = none
  current = file_changes.snapshot(@path)
  is_ours = current.bytes == @known or (@attempted is not none and current.bytes == @attempted)
  if not is_ours { fail io.error(@path, :changed) }

  if is_owed {
    bytes = to_json(sketch).into_bytes()
    (@known, @attempted) = (current.bytes, bytes)
    current.replace_if_unchanged(@path, bytes)
    @known = bytes
  }

  @settled = sketch
}
