import sim
import system { FakeDisk, FakeLog }
import ./samples { at, buttress, ladder }

with Fs, Disk, FileInfo, FileControl = FakeDisk.new()

const first_version = `{"scale":2.0,"gear":{"rope":60.0,"reserve":2.0,"cut":10.0},"lines":[{"rock":"ledge","from":{"column":8,"row":7},"to":{"column":12,"row":7}}],"stances":[{"column":10,"row":7}],"anchors":[{"column":10,"row":7}],"route":[{"column":10,"row":0},{"column":10,"row":7}],"climbs":[{"from":{"column":10,"row":0},"to":{"column":10,"row":7},"meters":12.5}],"rappels":[]}`

test "a topo reads back as it was saved" {
  expect from_json(to_json(buttress())) == buttress()
  expect from_json(first_version).climbs[0].meters == 12.5
}

test "a file that was edited into nonsense is refused" {
  (good, bad) = each(
    (`"reserve":2.0`, `"reserve":-2.0`),
    (`"reserve":2.0,`, ""),
    (`"meters":12.5`, `"meters":0`),
    (`"row":7`, `"row":1000`),
    (`"route":[{"column":10,"row":0}`, `"route":[{"column":10,"row":1}`),
    (`"row":7},"meters"`, `"row":8},"meters"`),
    (
      `"rappels":[]`,
      `"rappels":[{"from":{"column":1,"row":7},"to":{"column":1,"row":0},"meters":9}]`,
    ),
    (`"rappels":[]`, `"rappels":[],"from_a_later_version":1`),
  )
  expect from_json(first_version.replace(good, bad)) fails Unreadable { .. }
}

test "of two editors, the second doesn't write over the first" {
  var first = open("wall.topo").0, second = open("wall.topo").0
  first.save(ladder([5]))
  expect second.save(ladder([9])) fails io.Error { reason: :changed, .. }
  first.save(ladder([5, 6]))
  expect open("wall.topo").1 == ladder([5, 6]) and second.needs_saving(ladder([9]))
}

test "putting an earlier save back is someone else's change too" {
  var file = open("wall.topo").0
  for row in [5, 6] { file.save(ladder([row])) }
  io.save("wall.topo", to_json(ladder([5])))
  expect file.save(ladder([each(6, 7)])) fails io.Error { reason: :changed, .. }
}

type Version = Int where 0 <= it <= 2
type Event = save(Version) | overwrite | remove

// Version 0 is the one that was opened, so until another is saved, the user has only been looking.
test "whatever others do to the file, a save that succeeds leaves my work in it" (
  events: List<Event>,
) {
  versions = [ladder([5]), ladder([6]), ladder([7])]
  io.save("wall.topo", to_json(versions[0]))
  var file = open("wall.topo").0, has_drawn = false, is_disturbed = false
  for event in events.first_items(12) {
    match event {
      :overwrite => io.save("wall.topo", to_json(buttress()))
      :remove => io.remove("wall.topo")
      :save(version) => {
        has_drawn = has_drawn or version > 0
        before = file_changes.snapshot("wall.topo").bytes
        if has_drawn and is_disturbed {
          expect file.save(versions[version]) fails io.Error { reason: :changed, .. }
        } else {
          file.save(versions[version])
        }

        if is_disturbed {
          expect file_changes.snapshot("wall.topo").bytes == before
        } else {
          expect open("wall.topo").1 == versions[version]
        }
      }
    }

    is_disturbed = is_disturbed or event is not :save(_)
  }
}

test "after saves that fail at any point, the next one works" {
  var file = open("wall.topo").0
  simulate(() => {
    file.save(ladder([5])) catch _ {}
    file.save(ladder([6])) catch _ {}
  })

  last = each(Topo.blank(), ladder([5]), ladder([7]))
  file.save(last)
  expect open("wall.topo").1 == last
}

// Each run goes on from what it finds in the file, and logs each version that it takes to be saved.
test "whatever fails, the file holds the last topo that was saved, or a later one"
    with Log = FakeLog.new() {
  versions = [ladder([5]), ladder([6]), ladder([7])]
  var first = open("wall.topo").0
  first.save(versions[0])
  simulate(() => sim.with_crashes(() => {
    (opened, found) = open("wall.topo") catch io.Error(_) { return }
    var file = opened
    start = versions.find(found) else panic("it's a version that was saved")
    for i in start..versions.size {
      file.save(versions[i]) catch _ { continue }
      Log.line("{i}")
    }
  }))

  Disk.restart(Sim.below(9))
  last_saved = Log.lines.map(line => line.to_int() else panic("a line is a number")).max() else 0
  expect versions[last_saved..].has(open("wall.topo").1)
}

// A save that's killed after its rename leaves a file that reads as new, and isn't on the disk yet.
test "a topo that was opened, with no save owed, outlasts a power cut" {
  io.save("wall.topo", to_json(ladder([5])))
  io.save("killed", to_json(ladder([6])))
  io.rename("killed", "wall.topo", durable: false)
  (file, shown) = open("wall.topo")
  expect shown == ladder([6]) and not file.needs_saving(shown)
  Disk.restart(each(0..9))
  expect open("wall.topo").1 == shown
}

test "a topo whose file can't be synced still opens, with a save owed" {
  io.save("wall.topo", to_json(ladder([5])))
  Disk.failing_syncs = 1
  (file, shown) = open("wall.topo")
  expect shown == ladder([5]) and file.needs_saving(shown)
}
