// A terminal sends a key with Alt as Esc and then that key. extra/term_ui reads those as one key,
// except that it takes Alt-Esc for two Escs, which would close an entry.
import screen_io { ScreenIo }

// Rewrites each run of Escs so that none of them is read as a key of its own.
fn with_escapes_as_alt(typed: [u8]) -> List<u8> {
  var kept = List<u8>()
  for at, byte in typed {
    is_doubled = typed[at..].starts_with("\x1b\x1b")

    // Two Escs are rightly read as Alt if the second begins a key such as an arrow.
    if not is_doubled or typed.get(at + 2) is some('[' | 'O') { kept.push(byte) }
  }

  // This makes the Esc that's left into Alt-Esc, as kitty's protocol spells it.
  if typed.ends_with("\x1b\x1b") { kept.extend("[27;3u") }
  kept
}

// The terminal, with Alt-Esc as one key.
pub data Keyboard {}

pub Keyboard is ScreenIo {
  forward size, palette, is_full_screen, hold, release, draw, write, wait_for_resize, suspend

  fn read(self, max_bytes: Size) -> ScreenIo.read {
    answer = ScreenIo.read(max_bytes)
    :bytes(typed) = answer else return answer
    :bytes(with_escapes_as_alt(typed))
  }
}
