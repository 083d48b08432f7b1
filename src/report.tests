import ./decision { Concern, Decision, Limit }
import ./samples { concern, decision_of, estimate, narrow_win, offices, offices_with }

test "the report has the verdict, the table by rank, the limits and the flips" {
  // With no weight on Room size, Canal House and Old Mill tie at 47.5 points in 80.
  var shuffled = offices()
  shuffled.reorder_options([3, 1, 0, 2])
  expect markdown(Analysis.new(shuffled)) == """
    # Which office?

    **Canal House wins with 57.5, 4.0 ahead of Old Mill.**

    Closest call: Old Mill wins if Travel time weighs 21.99, not 30 (-8.01).

    Closest value: Canal House stops winning if Rent for Old Mill is 3,240, not 3,400 (-160).

    | Option       | Rank | Score |     Rent | Travel time | Room size |
    | :----------- | ---: | ----: | -------: | ----------: | --------: |
    | Canal House  |  ★ 1 |  57.5 |    4,000 |          25 |       130 |
    | Old Mill     |    2 |  53.5 |    3,400 |          45 |       110 |
    | Station Loft |    3 |  52.0 |    4,600 |          10 |       140 |
    | Glass Tower  |  out |  50.0 |  ✗ 5,200 |          15 |       200 |
    | *Unit*       |      |       |      EUR |         min |        m² |
    | *Weight*     |      |       | 50 (50%) |    30 (30%) |  20 (20%) |
    | *Worst*      |      |       |    5,000 |          55 |        80 |
    | *Best*       |      |       |    3,000 |          15 |       180 |
    | *Limit*      |      |       |  ≤ 4,800 |             |           |

    ## Limits

    - Glass Tower is ruled out: Rent is 5,200 EUR (limit ≤ 4,800).

    ## How close it was

    - Rent: Canal House wins at weights from 31.67 to 63.33. At 31.66 (-18.34), Station Loft wins. At 63.34 (+13.34), Old Mill wins.
    - Travel time: Canal House wins at weights from 22.01 to 51.99. At 21.99 (-8.01), Old Mill wins. At 52.01 (+22.01), Station Loft wins.
    - Room size: Canal House wins at weights from 0.01 to 74.99. At 0 (-20), nobody wins. At 75.01 (+55.01), Station Loft wins.

    ## How close the values were

    - Rent for Canal House: Canal House wins up to 4,159. Old Mill wins from 4,161 up.
    - Travel time for Canal House: Canal House wins up to 30.33. Old Mill wins from 30.34 up.
    - Room size for Canal House: Old Mill wins up to 109.9. Canal House wins from 110.1 up.
    - Rent for Old Mill: Old Mill wins up to 3,239. Canal House wins from 3,241 up.
    - Travel time for Old Mill: Old Mill wins up to 39.66. Canal House wins from 39.67 up.
    - Room size for Old Mill: Canal House wins up to 129.9. Old Mill wins from 130.1 up.
    - Rent for Station Loft: Station Loft wins up to 4,379. Canal House wins from 4,381 up.
    - Room size for Station Loft: Canal House wins up to 167.4. Station Loft wins from 167.6 up.
    - Rent for Glass Tower: Glass Tower wins up to 4,699. Canal House wins from 4,701 up.

    {method}

    """
}

test "of two equal shares, the closest value is the top row's" {
  expect markdown(Analysis.new(offices())).contains(
    "\nClosest value: Canal House stops winning if Rent for Canal House is 4,160, not 4,000 (+160).\n"
  )
}

test "a report of a narrow win says where it's lost" {
  text = markdown(Analysis.new(narrow_win()))
  expect text.contains("""
    **Ash wins with 67.0, at worst 1.0 ahead of Birch.**

    Ash stops winning if Light weighs 22, not 20 (+2).

    Closest call: Birch wins if Size weighs 100.01, not 30 (+70.01).
    """)
  expect text.contains("- Price: Ash wins at weights from 47.51 up. At 47.5 (-2.5), nobody wins.\n")
}

test "a report with overlapping ranges names no winner" {
  var unsure = offices()
  unsure.set_value(1, 1, none)
  text = markdown(Analysis.new(unsure))
  expect text.contains("**No winner yet") and text.contains("46.0–76.0") and not text.contains("★")
}

test "a report has an estimate, and leaves out a cell at which no value gives a winner" {
  text = markdown(Analysis.new(offices_with(1, 1, estimate(35, 50))))
  expect text.contains(" 35–50 |") and text.contains("- Travel time for Old Mill: ")
  expect not text.contains("Room size for Station Loft")
}

test "if no value matters, the report has no heading for values" {
  text = markdown(Analysis.new(decision_of([concern("x", 1, 0, 1)], [("a", [1])])))
  expect text.contains("## How close it was") and not text.contains("the values were")
}

test "a name can't break the table or add markup" {
  sample = decision_of([concern("a|b", 1, 0, 1)], [("<b>*x*\n[y](z)", [1])])
  text = markdown(Analysis.new(sample))
  expect text.contains(`a\|b |`) and text.contains(`| \<b\>\*x\*�\[y\](z) |`)
}

test "a name that looks like a bullet keeps its sign" {
  sample = decision_of([concern("+ points", 1, 0, 1), concern("- points", 1, 1, 0)], [])
  text = markdown(Analysis.new(sample))
  expect text.contains(`- \+ points: `) and text.contains(`- \- points: `)
}

// Whether CommonMark would begin something other than a paragraph here: code, a heading, a quote, a
// fence, HTML, a link's definition or a list.
fn begins_a_block(line: Str) -> Bool {
  digits = line.bytes.find_where(byte => not byte.is_digit()) else line.size
  markers: List<Str> = if digits == 0 { ["- ", "+ ", "* "] } else { [". ", ") "] }
  [" ", "#", ">", "```", "~~~", "<", "["].any(start => line.starts_with(start))
    or markers.any(marker => line[digits..].starts_with(marker))
}

const pieces = [" ", "-", "+", "*", "1", "20", ".", ")", "#", ">", "~~~", "[", "a"]

test "no name changes what kind of line it begins" {
  name = each(pieces[..]) + each(pieces[..]) + each("", " ", " a")
  limited = Concern { ..concern(name, 1, 0, 1), limit: Limit { at_most: 1 } }
  lines = markdown(Analysis.new(decision_of([limited], [(name, [1]), (name, [2])]))).lines()
  items = lines.filter_map(line => line.strip_prefix("- "))
  expect items.size == 4 and not lines.any(line => line.starts_with("** "))
  for item in items {
    expect not begins_a_block(item) and item.replace("\\", "").starts_with(name.trim())
  }
}

test "any decision has a report, with a line of the table for each option" (decision: Decision) {
  lines = markdown(Analysis.new(decision)).lines().count(line => line.starts_with("|"))
  expect lines == decision.options.size + 7
}
