import sim
import system { FakeDisk, FakeLog }
import tasks
import ./samples { line, on_small_paper }

with Fs, Disk, FileInfo, FileControl = FakeDisk.new(), Log = FakeLog.new()

fn is_saved(edit file: File, part: Part) -> Bool {
  file.save(part) catch _ { return false }
  true
}

fn is_saved_as_new(part: Part) -> Bool {
  var file = File.new("part.json")
  is_saved(edit file, part)
}

test "of two editors who save at once, one is told that the file has changed" {
  run_as_written()
  (ann, bob) = (on_small_paper([line()], [1]), on_small_paper([line()], [2]))
  (has_ann_saved, has_bob_saved) = tasks.all(() => is_saved_as_new(ann), () => is_saved_as_new(bob))
  expect has_ann_saved != has_bob_saved
  expect decode(Fs.files["part.json"]).part == if has_ann_saved { ann } else { bob }
}

test "two editors who leave copies at once each get a name of their own" {
  run_as_written()
  (ann, bob) = (on_small_paper([line()], [1]), on_small_paper([line()], [2]))
  (anns, bobs) = tasks.all(
    () => File.new("part.json").save_copy(ann),
    () => File.new("part.json").save_copy(bob),
  )
  expect decode(io.read(anns)).part == ann and decode(io.read(bobs)).part == bob
}

test "whatever fails, a copy that's reported is whole, and an earlier one is untouched" {
  part = on_small_paper([line()], [2])
  io.save("part.json.unsaved", "earlier")
  beside = simulate(() => some(File.new("part.json").save_copy(part)) catch _ { none })
  Disk.restart(Sim.below(9))
  expect Fs.files["part.json.unsaved"] == "earlier"
  if beside is some(path) { expect decode(io.read(path)).part == part }
}

test "whatever fails, the file is whole, and the next save works" {
  (first, second, third) =
    (on_small_paper([line()], [1]), on_small_paper([line()], [2]), on_small_paper([line()], [3]))
  var file = File.new("part.json")
  expect is_saved(edit file, first)
  has_saved = simulate(() => is_saved(edit file, second))
  found = decode(Fs.files["part.json"]).part
  expect found == second or (found == first and not has_saved)
  expect is_saved(edit file, third)
}

test "after a crash and a power cut, the file is whole, and has any save that was reported" {
  (first, second) = (on_small_paper([line()], [1]), on_small_paper([line()], [2]))
  expect is_saved_as_new(first)
  has_saved = simulate(() => sim.with_crashes(() => {
    var file = File.new("part.json")
    _ = file.load() catch _ { return false }
    is_saved(edit file, second)
  }))

  Disk.restart(Sim.below(9))
  found = decode(Fs.files["part.json"]).part
  expect found == second or (found == first and not has_saved)
}
