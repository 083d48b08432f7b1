import ./samples { offices }
import ./screens { open }

test "? shows help, which takes the keys until it's closed" {
  var screen = open(offices())
  expect screen.press("?x5").contains("A strip shows") and screen.app.decision() == offices()
  expect screen.app.prompt is none
  expect not screen.press("\x1b").contains("A strip shows")
}

test "the help explains the question mark beneath a strip, and fits the usual window" {
  var screen = open(offices())
  text = screen.press("?")
  expect text.contains("Arrows, hjkl") and text.contains("+5 → ? means that the win is lost")
  expect text.contains("by going further.")
}

test "the help explains estimates and the closest value" {
  var screen = open(offices())
  text = screen.press("?")
  expect text.contains("an estimate, typed as 35 to 50")
    and text.contains("who would win at each value")
  expect text.contains("share of the distance from Worst to Best.")
}

test "the help says that an export is kept up to date" {
  var screen = open(offices())
  expect screen.press("?").contains("Your latest export is kept up to date until you quit.")
}
