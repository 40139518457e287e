// The file that holds a part, with the position of each strip. It's JSON, so that it can be written
// by hand or read by another program.
import io
import json { Json }
import ./book { Book, Pace, Page, PageNumber, Paper, Side }
import ./layout { Position, is_as_wanted }
import ./movement { Movement }
import ./music { Line, Repeat }
import ./part { Part, Refusal }

type RightPage = PageNumber where it % 2 == 1, "a foldout hangs from an odd page"

// A file that's written by hand may leave the position out.
data Strip { line: Line, page: PageNumber = 1, side: Side? = none, top: Int? = none }

data Saved {
  paper: Paper = Paper {},
  pace: Pace = Pace {},
  foldouts: List<RightPage> = [],
  repeats: List<Repeat> = [],
  strips: List<Strip> = [],
}

Saved is Json { is_saved = true }

// Each of the part's lines is saved with its own position, and nothing else about it is left out.
spec fn Saved.describes(self, part: Part) -> Bool {
  @paper == part.book.paper
    and @pace == part.book.pace
    and @repeats == part.repeats
    and @foldouts.map(number => number / 2) == part.book.spreads_with_foldout
    and @strips.size == part.lines.size
    and every i, strip in @strips {
      strip.line == part.lines[i] and strip.is_at(part.positions[i])
    }
}

spec fn Strip.is_at(self, position: Position) -> Bool {
  @page == position.page.number and @side == position.page.side() and @top == position.top
}

fn to_saved(part: Part) -> Saved {
  claim result.describes(part)

  strips = List.filled_by(part.lines.size, index => {
    position = part.positions[index]
    Strip {
      line: part.lines[index],
      page: position.page.number,
      side: position.page.side(),
      top: position.top,
    }
  })

  foldouts = part.book.spreads_with_foldout.map(spread => RightPage(2 * spread + 1))
  Saved { paper: part.book.paper, pace: part.book.pace, foldouts, repeats: part.repeats, strips }
}

spec fn is_same_part(a: Part, b: Part) -> Bool {
  a.has_music_of(b)
    and a.positions == b.positions
    and a.book.paper == b.book.paper
    and a.book.pace == b.book.pace
    and every spread: Int {
      a.book.spreads_with_foldout.has(spread) == b.book.spreads_with_foldout.has(spread)
    }
}

fn from_saved(saved: Saved) -> Part {
  claim every part: Part {
    if saved.describes(part) { succeeds and is_same_part(result, part) }
  }

  var spreads_with_foldout = saved.foldouts.map(number => Page { number }.spread()).sorted()
  spreads_with_foldout.dedup()
  book = Book { paper: saved.paper, pace: saved.pace, spreads_with_foldout }
  lines = saved.strips.map(strip => strip.line)
  wanted =
    saved.strips.map(strip => Page { number: strip.page, is_foldout: strip.side is some(:foldout) })

  prove every part: Part {
    if saved.describes(part) {
      lines == part.lines and is_as_wanted(book, lines, wanted, part.positions)
    }
  } by {
    prove lines == part.lines
    prove every i in 0..lines.size { part.positions[i].page == wanted[i] }
    prove every spread: Int {
      book.spreads_with_foldout.has(spread) == part.book.spreads_with_foldout.has(spread)
    }

    prove layout.is_laid_out(book, lines, part.positions)
  }

  Part.arranged(book, lines, [Movement {}], saved.repeats, wanted)
}

spec fn is_file_of(bytes: [u8], part: Part) -> Bool {
  is_utf8(bytes)
    and any saved: Saved { json.means_as_saved(bytes, saved) and saved.describes(part) }
}

pub fn encode(part: Part) -> Text {
  claim is_file_of(result, part)

  json.pretty(json.encode(to_saved(part))) + "\n"
}

// `is_rearranged` means that the positions in the file were missing, or weren't where stacking puts
// them.
pub data Decoded { part: Part, is_rearranged: Bool = false }

pub data Invalid { reason: Text }

// The library blames an unknown field on a newer version, and logs its name as *. In a file that's
// written by hand, it's far more likely to be misspelled.
fn explain(e: json.Error) -> Text {
  if not "{e.reason}".starts_with("isn't known") { return "{e}" }

  holder = e.logged_path().trim_suffix("*")
  "{place_name(holder.trim_suffix("."))} has an unknown field, \"{e.path.trim_prefix(holder)}\""
}

// Strips and repeats are numbered from 1 for the editor, though a path counts them from 0.
fn place_name(path: Str) -> Text {
  if path.is_empty() { return "it" }
  (list, some(rest)) = path.cut('[') else return path
  index = rest.cut(']').0.to_int() else panic("a list's items are numbered")
  "{list.trim_suffix("s")} {index + 1} ({path})"
}

pub fn decode(bytes: [u8]) -> Decoded {
  // A file that this program wrote always opens, with every strip where it was.
  claim every written: Part {
    if is_file_of(bytes, written) {
      succeeds and is_same_part(result.part, written) and not result.is_rearranged
    }
  }

  saved = json.decode_saved<Saved>(bytes) catch e { fail Invalid { reason: explain(e) } }
  part = from_saved(saved) catch refusal { fail Invalid { reason: refusal.message() } }
  Decoded { part, is_rearranged: to_saved(part).strips != saved.strips }
}

// What this program has read from the file or tried to write there. A save that's reported to have
// failed may still have happened, so there can be several.
pub type KnownContents { versions: List<List<u8>> }

pub fn KnownContents.new() -> KnownContents { KnownContents { versions: [] } }

// Returns none if there's no such file.
pub fn load(path: Path, edit known: KnownContents) -> Decoded? {
  bytes = io.read(path) catch io.Error { reason: :missing, .. } { return none }
  decoded = decode(bytes)
  known.versions = [bytes]
  decoded
}

// Fails with `changed` sooner than overwrite what somebody else has saved.
pub fn save(path: Path, edit known: KnownContents, part: Part) {
  claim if succeeds { io.update returned _ }
  claim never uses files except [io.update]

  bytes = encode(part).into_bytes()
  known.versions.push_unique(bytes)
  io.update(path, wait: 1s, found => {
    if found is some(contents) and not known.versions.any(version => version == contents) {
      fail io.error(path, :changed)
    }

    bytes
  })

  known.versions = [bytes]
}

// Saves the part beside its file, under the first name that's free, and returns that name.
pub fn save_copy(path: Path, part: Part) -> Path {
  claim if succeeds { io.save_new returned _ }
  claim never uses files except [io.save_new]

  text = encode(part)
  var number = 0
  loop {
    number += 1
    beside: Path = if number == 1 { "{path}.unsaved" } else { "{path}.unsaved-{number}" }
    io.save_new(beside, text, wait: 1s) catch io.Error { reason: :exists, .. } { continue }
    return beside
  }
}
