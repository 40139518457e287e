// Reads and writes a part's file, without ever overwriting what something else has put there.
import io
import ./part { Part }
import ./part_file { Decoded, decode, encode }

pub type File {
  path: Path,
  // What this program has read from the file or tried to write there. A save that's reported to
  // have failed may still have happened, so there can be several.
  versions: List<List<u8>> = [],
}

pub fn File.new(path: Path) -> File { File { path } }

// Returns none if there's no such file.
pub fn File.load(edit self) -> Decoded? {
  bytes = io.read(@path) catch io.Error { reason: :missing, .. } { return none }
  decoded = decode(bytes)
  @versions = [bytes]
  decoded
}

type Contents = up_to_date | out_of_date | foreign

// Compares what was found in the file, byte for byte, with the text that ought to be there.
fn File.compare(self, found: [u8], wanted: [u8]) -> Contents {
  if found == wanted { return :up_to_date }
  if @versions.any(version => version == found) { :out_of_date } else { :foreign }
}

// Fails with `changed` sooner than overwrite what somebody else has saved.
pub fn File.save(edit self, part: Part) {
  claim if succeeds { io.update returned _ }
  claim never uses files except [io.update]

  bytes = encode(part).into_bytes()
  @versions.push_unique(bytes)
  io.update(@path, wait: 1s, found => {
    if found is some(contents) and @compare(contents, bytes) is :foreign {
      fail io.error(@path, :changed)
    }

    bytes
  })

  @versions = [bytes]
}

// Returns true if there's no need to save the part, and false if the file can't be read. Unlike a
// save, this only reads, and takes no lock.
pub fn File.holds(self, part: Part) -> Bool {
  // Reading a named pipe would wait for a writer.
  found = io.stat(@path) catch _ { return false }
  if found?.kind is not some(:file) { return false }

  contents = io.read(@path) catch _ { return false }
  @compare(contents, encode(part)) is :up_to_date
}

// Saves the part beside the file, under the first name that's free, and returns that name.
pub fn File.save_copy(self, part: Part) -> Path {
  claim if succeeds { io.save_new returned _ }
  claim never uses files except [io.save_new]

  text = encode(part)
  var number = 0
  loop {
    number += 1
    beside: Path = if number == 1 { "{@path}.unsaved" } else { "{@path}.unsaved-{number}" }
    io.save_new(beside, text, wait: 1s) catch io.Error { reason: :exists, .. } { continue }
    return beside
  }
}
