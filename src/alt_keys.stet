// Makes Alt with a key do nothing. That takes two steps: main puts `Filter` around the terminal, so
// that every Alt key arrives as one, and the view calls `ignore`.
import screen_io { ScreenIo }
import extra/term_ui as ui

// Drops each Alt key, even in an input, which has Alt keys of its own.
pub fn ignore() {
  ui.intercept_keys(event => event is :key(_, mods) and mods.has_alt)
}

// A terminal sends Alt-Esc as two Escs at once. The widgets would take those for two keys, and
// close a form, so this passes them on as Alt-Space.
pub data Filter {}

pub Filter is ScreenIo {
  forward size, palette, is_full_screen, hold, release, draw, write, wait_for_resize, suspend

  fn read(self, max_bytes: Size) -> ScreenIo.read {
    match ScreenIo.read(max_bytes) {
      :bytes(typed) => :bytes(as_alt_space(typed))
      other => other
    }
  }
}

const escape = 0x1b

fn as_alt_space(take typed: List<u8>) -> List<u8> {
  for at in 1..typed.size {
    // Before [ or O, the second Esc begins a longer key, such as an arrow.
    if typed[at - 1] == escape
        and typed[at] == escape
        and typed.get(at + 1) is not some('[' | 'O') {
      typed[at] = ' '
    }
  }

  typed
}
