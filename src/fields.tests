import ./samples { offices }

fn text_after(field: Field, typed: Str) -> Text {
  var changed = offices()
  enter(edit changed, field, typed)
  text(changed, field)
}

test "each field holds what was typed into it" {
  expect text_after(:title, " Where next? ") == "Where next?"
  expect text_after(:option_name(1), "New\tMill") == "New Mill"
  expect text_after(:value(1, 0), "3500") == "3,500"
  expect text_after(:setting(0, :heading), "Cost") == "Cost"
  expect text_after(:setting(0, :unit), "GBP") == "GBP"
  expect text_after(:setting(0, :weight), "12.50") == "12.5"
  expect text_after(:setting(0, :worst), "6000") == "6,000"
  expect text_after(:setting(0, :best), "2000") == "2,000"
  expect text_after(:setting(0, :limit), "4000") == "≤ 4,000"
}

test "a value, a unit and a limit can be blank" {
  expect text_after(each(Field.value(0, 0), :setting(0, :unit), :setting(0, :limit)), " ") == ""
}

test "a name can't be blank" {
  field = each(Field.title, :option_name(0), :setting(0, :heading))
  expect text_after(field, "\u{a0} ") fails :blank_name
}

test "giving one end of the useful range the other's value swaps them" {
  var changed = offices()
  enter(edit changed, :setting(0, :worst), "3000")
  expect changed.concerns[0].useful == Useful { worst: 3000, best: 5000 }

  enter(edit changed, :setting(0, :best), "3000")
  expect changed == offices()
}

test "entering what a field already holds changes nothing" {
  var changed = offices()
  field = Field.setting(each(0..3), each(Setting.all))
  enter(edit changed, field, text(offices(), field))
  expect changed == offices()
}

fn every_field() -> List<Field> {
  var found: List<Field> = [:title]
  for row in 0..4 { found.push(:option_name(row)) }
  for column in 0..3 {
    for setting in Setting.all { found.push(:setting(column, setting)) }
    for row in 0..4 { found.push(:value(row, column)) }
  }

  found
}

test "an entry changes its own field, and no other" {
  field = each(every_field())
  var changed = offices()
  enter(edit changed, field, "7")
  expect every_field().filter(other => text(changed, other) != text(offices(), other)) == [field]
}
