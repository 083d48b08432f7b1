# How Close Was That Choice

`howclose` helps a team choose among options, such as offices, and see how close the choice was.
It's a weighted decision matrix for the terminal. You list your options and the concerns that you
judge them by. It ranks the options, and shows how far each weight or value would have to move
before a different one won.

## Try it

Build the program, and open a copy of the example.

    stet build
    cp examples/office.json tmp/
    cd tmp
    ./main office.json

```
Which office?
                          Name │           Rent     Travel time       Room size
                          Unit │            EUR             min              m²
                        Weight │       50 (50%)        30 (30%)        20 (20%)
                         Worst │          5,000              55              80
                          Best │          3,000              15             180
                         Limit │        ≤ 4,800
Rank ─ Option ────────── Score ┼────────────────────────────────────────────────
 ★ 1 A Canal House        57.5 │          4,000              25             130
   2 B Old Mill           53.5 │          3,400              45             110
   3 C Station Loft       52.0 │          4,600              10             140
 out D Glass Tower        50.0 │        ✗ 5,200              15             200
───────────────────────────────┼────────▼────────────▼─────────────▼────────────
              Winner by weight │ C━━━━A━━B━━━━━  B━━A━━C━━━━━━━  A━━━━━━C━━━━━━
              Flips if lowered │     -18.34 → C       -8.01 → B         -20 → ?
               Flips if raised │     +13.34 → B      +22.01 → C      +55.01 → C


Canal House wins with 57.5, 4.0 ahead of Old Mill.
Closest call: Old Mill wins if Travel time weighs 21.99, not 30 (-8.01).
Closest value: Canal House stops winning if Rent for Canal House is 4,160, not
4,000 (+160).
Rent for Canal House: Canal House wins up to 4,159. Old Mill wins from 4,161 up.
Enter edit  o add option  c add concern  [ ] weight  e export  ? help  q quit
```

The cursor starts on Canal House's rent. Type `4200` and press Enter, and you read "Old Mill wins
with 53.5, 1.0 ahead of Canal House." Press `e` and Enter to export the table and its explanation to
office.md, and then `q` to quit. To start a decision of your own, name a file that doesn't exist.

| Key | What it does |
|-|-|
| Arrows, `h` `j` `k` `l`, Page Up, Page Down | Move |
| Enter, or start typing a number | Edit. Enter then goes down, Tab goes right and Esc cancels |
| Delete, Backspace | Blank a cell, a unit or a limit |
| `c`, `o` | Add a concern or an option, and be asked for each of its entries |
| `x` | Remove the option in this row or, from a concern's settings, that concern |
| `[`, `]` | Lower or raise this column's weight by 1 |
| `s` | Sort the rows by rank |
| `u`, `r` | Undo, redo |
| `e` | Export as Markdown, in the working folder |
| `?`, `q` | Help, quit |

Each change is saved at once to the file that you named, which is called FILE below. If that fails,
you read "Not saved", and quitting puts your work in a copy. Each change also updates your latest
export of this run, or you're warned that it's no longer kept up to date.

## Reading the screen

A value earns none of its concern's weight at Worst, all of it at Best, and a proportional share in
between. Type a limit as `<= 4800`, `>= 50` or `50 to 120`. An option that fails one is marked ✗ and
is out. If you don't know a value, leave it blank or type an estimate such as `35 to 50`. The score
is then a range, and nobody wins while the leading ranges overlap.

The strip beneath a column runs from no weight, at the left, to all that matters, at the right. Its
letters say who would win there, dots mean that nobody would, and ▼ is where the weight is now.
`+13.34 → B` is a flip: add that much to the weight, and B wins. `-20 → ?` means that the win is
lost there, and that nobody else wins by going further. If there's a winner, `never` means that it
wins however far the weight goes that way.

The closest call is the smallest flip, and the closest value is the smallest change to one cell that
loses the win. The last sentence is about where the cursor is. NOTES.md has the finer rules.

## Limits

- A table is slow if it has thousands of options that trade one concern against another. With two
  concerns, a change takes about 0.2 seconds for 1,000 such options and 10 to 20 for 10,000. With 30
  concerns, 1,000 can take 10 seconds, where random values take about a tenth of a second.
- Another program's write to FILE or to the export is lost if it lands between this program's last
  check and its rename. That's an instant, unless the disk stalls just then. Such a stalled write
  can't be called off, so a file may also appear after "Not exported".
- Opening FILE waits for as long as the disk does, though Ctrl-C works. A terminal that has stopped
  taking output holds up the end of the run, and so the copy, until it resumes or is closed.
- If FILE is replaced or deleted after the last save, quitting says nothing.
- A copy or a new export doesn't get FILE's permissions.
- A link that leads out of the working folder is refused, so name such a file by its own path.
- A `howclose` from before estimates refuses a file that this one has saved.
- Keys that are still waiting behind a slow change or a stalled disk may not count if you close the
  window or send a signal.
- An arrow key whose bytes come over 50 ms apart can be taken for `[`. An Esc counts as Alt if the
  next key comes within 50 ms, or if both were typed while the program was busy.
- A window of four rows or fewer may hide "Not saved".
- If a file gives two options or two concerns the same name, the sentences can't tell them apart.
- If the winner's name begins like a Markdown list, as `+ Garden` does, so does the export's "stops
  winning" line.

## What's proved

`stet prove` shows that these hold for every table, in exact arithmetic.

- **Scores.** The text of a score is its exact value to the nearest tenth, from 0 to 100. A better
  value never lowers it, no other option affects it, and it stays in its range however the blanks
  and estimates turn out.
- **The winner.** An option wins exactly when it's sure to meet every limit and to beat each rival
  that fails none. The places, the leaders, the runner-up, the marks ★, ?, ✗ and "out", and the cell
  that you're asked to fill in or narrow down all follow their rules too.
- **Weights and values.** Each flip, lost win and closest value that's found is real, and none is
  nearer, in the steps that are tried. Where none is found for a side of a weight, the winner wins
  all the way. An option wins throughout each stretch of a cell's values that's found for it, and no
  step that has a winner is missed.
- **Changes.** An entry changes only its own field, though Worst and Best may swap. Sorting keeps
  each option with its values, and removing takes just one row or column. No name that you type
  gives two options, or two concerns, the same name.
- **Saves.** Every change leaves the decision waiting to be saved. A try at saving it either has
  that very decision written, or records a problem. A save goes to FILE, and first checks that FILE
  holds what this run read or tried to write. The screen's code is handed the recorded problem, and
  if the last try leaves one, the code that copies or prints your work is run.
- **Other files.** Nothing else is written but a copy, an export and its update. A copy replaces no
  file. An export only replaces one with leave, an update only the text that's remembered for it,
  and both first check that it isn't FILE. A try at an update writes the new report or sets its
  warning.

## What's only tested

- The sentences, the other numbers as they're written, the strips, the size of a value's step, the
  choice among equals and the layout are only tested. A slow model checks the answers on tiny
  generated tables. The screen and the export are read back and compared, and what they say of
  weights and values is typed in to see that it comes true.
- The keys, the reading of what you type, undo and the reading back of a saved file are only tested.
- It's only tested that saves and updates are tried when they're due and work on a healthy disk,
  that a write and its outcome pass between threads, that an export's name and text are rightly
  remembered, and that warnings are drawn. Simulations add full, failing and stalled disks, signals,
  kills, power cuts and two people at once.
- The proofs don't rule out a crash or a hang, and they assume that a few of the program's own calls
  return, which `stet prove` lists. Scripts run the built program on 1,000 options by 30 concerns,
  end it in mid-change, suspend it, and, if strace works, stall each kind of call on its files.

A file is checked as it's read, and one that isn't a decision is left alone. Indexes and conversions
that aren't proved safe are checked as the program runs. `stet test --scripts` runs the tests.
