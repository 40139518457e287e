// The file that holds a part, with the position of each strip. It's JSON, so that it can be written
// by hand or read by another program.
import io
import json { Json }
import ./book { Book, Pace, Page, PageNumber, Paper, Side }
import ./music { Line, Repeat }
import ./part { Part, Refusal }

type RightPage = PageNumber where it % 2 == 1, "a foldout hangs from an odd page"

// A file that's written by hand may leave the position out.
data Strip { line: Line, page: PageNumber = 1, side: Side? = none, top: Int? = none }

data Saved {
  paper: Paper = Paper {},
  pace: Pace = Pace {},
  foldouts: List<RightPage> = [],
  repeats: List<Repeat> = [],
  strips: List<Strip> = [],
}

Saved is Json { is_saved = true }

fn to_saved(part: Part) -> Saved {
  strips = List.filled_by(part.lines.size, index => {
    position = part.positions[index]
    Strip {
      line: part.lines[index],
      page: position.page.number,
      side: position.page.side(),
      top: position.top,
    }
  })

  foldouts = part.book.spreads_with_foldout.map(spread => RightPage(2 * spread + 1))
  Saved { paper: part.book.paper, pace: part.book.pace, foldouts, repeats: part.repeats, strips }
}

fn from_saved(saved: Saved) -> Part {
  var spreads_with_foldout = saved.foldouts.map(number => Page { number }.spread()).sorted()
  spreads_with_foldout.dedup()
  Part.arranged(
    Book { paper: saved.paper, pace: saved.pace, spreads_with_foldout },
    saved.strips.map(strip => strip.line),
    saved.repeats,
    saved.strips.map(strip => Page {
      number: strip.page,
      is_foldout: strip.side is some(:foldout),
    }),
  )
}

pub fn encode(part: Part) -> Text { json.pretty(json.encode(to_saved(part))) + "\n" }

// `is_rearranged` means that the positions in the file were missing or didn't fit its lines.
pub data Decoded { part: Part, is_rearranged: Bool = false }

pub data Invalid { reason: Text }

pub fn decode(bytes: [u8]) -> Decoded {
  saved = json.decode_saved<Saved>(bytes) catch e { fail Invalid { reason: "{e}" } }
  part = from_saved(saved) catch refusal { fail Invalid { reason: refusal.message() } }
  Decoded { part, is_rearranged: to_saved(part).strips != saved.strips }
}

// What this program has read from the file or tried to write there. A save that's reported to have
// failed may still have happened, so there can be several.
pub type KnownContents { versions: List<List<u8>> }

pub fn KnownContents.new() -> KnownContents { KnownContents { versions: [] } }

// Returns none if there's no such file.
pub fn load(path: Path, edit known: KnownContents) -> Decoded? {
  bytes = io.read(path) catch io.Error { reason: :missing, .. } { return none }
  decoded = decode(bytes)
  known.versions = [bytes]
  decoded
}

// Fails with `changed` sooner than overwrite what somebody else has saved.
pub fn save(path: Path, edit known: KnownContents, part: Part) {
  bytes = encode(part).into_bytes()
  known.versions.push_unique(bytes)
  io.update(path, wait: 1s, found => {
    if found is some(contents) and not known.versions.any(version => version == contents) {
      fail io.error(path, :changed)
    }

    bytes
  })

  known.versions = [bytes]
}
