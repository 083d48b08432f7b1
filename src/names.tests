// Types names into tables whose own names, as a file's may, have twins, spaces at their ends and
// control characters. It checks each answer against a plain list of the names.
import ./decision { Amount, Concern, Decision }
import ./samples { decision_of }
import ./screens { open }

// `compared` is without the spaces at its ends, and `shown` is what it becomes when it's typed.
table Name | text: Str         | compared: Str | shown: Str {
  plain    | "Old Mill"        | "Old Mill"    | "Old Mill"
  padded   | " Old Mill\u{a0}" | "Old Mill"    | "Old Mill"
  lower    | "old mill"        | "old mill"    | "old mill"
  spread   | "Old  Mill"       | "Old  Mill"   | "Old  Mill"
  tabbed   | "Old\tMill"       | "Old\tMill"   | "Old Mill"
  broken   | "Old\nMill"       | "Old\nMill"   | "Old�Mill"
  mended   | "Old�Mill"        | "Old�Mill"    | "Old�Mill"
}

type Names = List<Name> where 1 <= it.size <= 4

table Kind | noun: Str | add_key: Str | refusal: Str {
  option   | "option"  | "o"          | "There's already an option called"
  concern  | "concern" | "c"          | "There's already a concern called"
}

fn table_of(options: [Name], concerns: [Name]) -> Decision {
  decision_of(
    concerns.map(name => Concern { name: name.text }),
    options.map(name => (name.text, List<Amount?>())),
  )
}

fn names_of(decision: Decision, kind: Kind) -> List<Text> {
  match kind {
    :option => decision.options.map(option => option.name)
    :concern => decision.concerns.map(concern => concern.name)
  }
}

fn keys_to_name(kind: Kind, at: Int) -> Text {
  if kind is :option { "h" + "j".repeat(at) } else { "kkkkkk" + "l".repeat(at) }
}

// Opens the entry for the name at `at`, or past the last, for a new one. It then enters `typed`.
fn expect_answer(options: Names, concerns: Names, kind: Kind, at: Size, typed: Name) {
  before = table_of(options, concerns)
  names = if kind is :option { options } else { concerns }
  var screen = open(before)
  _ = screen.press(if at < names.size { keys_to_name(kind, at) + "\r" } else { kind.add_key })
  if edit screen.app.prompt is some(prompt) { prompt.draft = typed.text }
  text = screen.press("\r")

  own = names.get(at).map(name => name.compared)
  is_taken = names.any(name => name.compared == typed.shown) and own != typed.shown
  if is_taken and own != typed.compared {
    expect screen.app.notice == "{kind.refusal} {typed.shown}." and text.contains(kind.refusal)
    expect screen.app.decision() == before
    expect screen.app.prompt is some(prompt) and prompt.draft == typed.text
    return
  }

  // Its own name is taken, but isn't tidied if that would make it another's.
  var expected = names_of(before, kind)
  if at == names.size {
    expected.push(typed.shown)
  } else if not is_taken {
    expected[at] = typed.shown
  }

  expect screen.app.notice == "" and names_of(screen.app.decision(), kind) == expected
}

test "a typed name is refused just if it would make twins" (
  options: Names,
  concerns: Names,
  kind: Kind,
  pick: u8,
  typed: Name,
) {
  count = if kind is :option { options.size } else { concerns.size }
  expect_answer(options, concerns, kind, Int(pick) % (count + 1), typed)
}

test "every name beside every pair of names is refused just if it would make twins" {
  (kind, at) = (each(Kind.all), each(0, 2))
  for own in Name.all {
    for other in Name.all {
      for typed in Name.all { expect_answer([own, other], [own, other], kind, at, typed) }
    }
  }
}

fn first_repeat(names: [Name], kind: Kind) -> Text? {
  for at, name in names {
    if names[..at].any(earlier => earlier.compared == name.compared) {
      return "More than one {kind.noun} is called {name.compared}."
    }
  }

  none
}

test "a table opens with a notice of its first repeat, if it has one" (
  options: Names,
  concerns: Names,
) {
  var screen = open(table_of(options, concerns))
  notice = first_repeat(options, :option) else first_repeat(concerns, :concern) else ""
  expect screen.press("").contains("More than one") == not notice.is_empty()
  expect screen.app.notice == notice and screen.app.decision() == table_of(options, concerns)
  expect not screen.press("j").contains("More than one")
}
