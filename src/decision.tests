import ./samples { offices, plain }

test "a new option is blank under every concern" {
  var made = offices()
  made.add_option("Barn")
  expect made.options[4] == Option { name: "Barn", values: [none, none, none] }
}

test "a new concern is blank for every option" {
  var made = offices()
  made.add_concern(Concern { name: "Light" })
  expect made.options.all(option => option.values.size == 4 and option.values[3] is none)
}

test "a concern that's removed takes its own values with it" {
  var made = offices()
  made.remove_concern(1)
  expect made.concerns.map(concern => concern.name) == ["Rent", "Room size"]
  expect made.options[0] == Option { name: "Canal House", values: [plain(4000), plain(130)] }
}

test "an option that's removed leaves the others in order" {
  var made = offices()
  made.remove_option(1)
  expect made.options.map(option => option.name) == ["Canal House", "Station Loft", "Glass Tower"]
}

test "options that are reordered take their own values with them" {
  var made = offices()
  made.reorder_options([3, 1, 0, 2])
  expect made.options == [3, 1, 0, 2].map(row => copy offices().options[row])[..]
}
