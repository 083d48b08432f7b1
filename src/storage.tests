import system { FakeDisk }
import ./samples { concern, decision_of, estimate, offices }

with Fs, Disk, FileInfo, FileControl = FakeDisk.new()

fn retitled(title: Str) -> Decision {
  var changed = offices()
  changed.set_title(title)
  changed
}

// Saves the sample, and returns what to save its next version with.
fn saved_offices() -> Storage {
  var storage = open("a.json").0
  storage.save("a.json", offices())
  storage
}

test "any decision reads back as it was saved" (decision: Decision) {
  expect json.decode_saved<Decision>(contents(decision)) == decision
}

// `start` is what comes before the title.
fn file_with(start: Str, values: Str) -> Text {
  text = "\{{start}"
    + `"title":"Untitled decision","concerns":[{"name":"x","unit":"","weight":1.00,`
    + `"useful":{"worst":0.000000,"best":1.000000},"limit":{}}],`
    + `"options":[{"name":"a","values":[`
    + values
    + "]}]}"
  json.pretty(text) + "\n"
}

const version = `"stet_version":2,`

test "a file from before estimates opens, and its values are written as they were" {
  (saved, value) = each<(Str, decision.Amount?)>(("4.500000", 4.5), ("null", none))
  opened = json.decode_saved<Decision>(file_with("", saved))
  expect opened == decision_of([concern("x", 1, 0, 1)], [("a", [value])])
  expect contents(opened) == file_with(version, saved)
  expect json.decode_saved<Decision>(file_with("", "1,2")) fails json.Error { .. }
}

test "an estimate is saved as its two ends, which can't be backward" {
  text = file_with(version, `{"least":35.000000,"most":50.000000}`)
  opened = json.decode_saved<Decision>(text)
  expect opened.options[0].values == [estimate(35, 50)] and contents(opened) == text
  expect json.decode_saved<Decision>(text.replace("35.", "51.")) fails json.Error { .. }
}

test "an empty file is a new decision" {
  Fs.files["a.json"] = []
  expect open("a.json").1 == Decision.new()
}

test "a file that somebody else has changed isn't replaced" {
  disk.with_threads("a.json", () => {
    var storage = saved_offices()
    io.save("a.json", "theirs")
    for _ in 0..2 {
      expect storage.save("a.json", retitled("mine")) fails io.Error { reason: :changed, .. }
    }

    expect io.read_text("a.json") == "theirs"
  })
}

test "wherever a save fails, the next one works" {
  disk.with_threads("a.json", () => {
    var storage = open("a.json").0
    Fs.failing_changes = [each(0..8)]
    storage.save("a.json", retitled("first")) catch _ {}

    Fs.failing_changes = []
    storage.save("a.json", retitled("second"))
    expect open("a.json").1 == retitled("second")
  })
}

test "a power cut during a save leaves the old decision or the new one" {
  disk.with_threads("a.json", () => {
    var storage = saved_offices()
    Disk.power_loss_after = each(0..10)
    storage.save("a.json", retitled("new")) catch _ {}
    Disk.restart(each(0..10))
    expect [offices(), retitled("new")].has(open("a.json").1)
  })
}
