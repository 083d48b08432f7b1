import extra/tui

fn keys_in(typed: Str) -> List<tui.Event> {
  var parser = tui.InputParser.new(100), events = List<tui.Event>()
  parser.push(with_escapes_as_alt(typed))
  parser.flush()
  while parser.next() is some(event) { events.push(event) }
  events
}

expect keys_in("a\x1b") == [:key(:char('a'), :plain), :key(:escape, :plain)]
expect keys_in("\x1b[A") == [:key(:up, :plain)]

test "however many Escs come together, they're Alt for the last key" {
  escapes = "\x1b".repeat(each(1..5))
  (last, key) = each<(Str, tui.Key)>(("\x1b", :escape), ("x", :char('x')), ("\x1b[A", :up))
  expect keys_in(escapes + last) == [:key(key, :alt)]
}
