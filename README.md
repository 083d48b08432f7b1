# How Close Was That Choice

`howclose` is a weighted decision matrix for the terminal. It ranks your options, and shows how far
each weight would have to move before a different one won.

```
Which office?
                          Name │           Rent     Travel time       Room size
                          Unit │            EUR             min              m²
                        Weight │       50 (50%)        30 (30%)        20 (20%)
                         Worst │          5,000              55              80
                          Best │          3,000              15             180
                         Limit │        ≤ 4,800
Rank ─ Option ────────── Score ┼────────────────────────────────────────────────
 ★ 1 A Canal House        57.5 │          4,000              25             130
   2 B Old Mill           53.5 │          3,400              45             110
   3 C Station Loft       52.0 │          4,600              10             140
 out D Glass Tower        50.0 │        ✗ 5,200              15             200
───────────────────────────────┼────────▼────────────▼─────────────▼────────────
              Winner by weight │ C━━━━A━━B━━━━━  B━━A━━C━━━━━━━  A━━━━━━C━━━━━━
              Flips if lowered │     -18.34 → C       -8.01 → B           never
               Flips if raised │     +13.34 → B      +22.01 → C      +55.01 → C

Canal House wins with 57.5, 4.0 ahead of Old Mill.
Closest call: Old Mill wins if Travel time weighs 21.99, not 30 (-8.01).
```

A value earns none of its concern's weight at Worst, all of it at Best, and a proportional share in
between. A blank cell makes the score a range. Each strip runs from no weight, at the left, to all
that matters, at the right. Its letters say who would win there, dots mean that nobody would, and ▼
is where the weight is now.

## Running it

    stet build
    cp examples/office.json tmp/office.json
    tmp/main tmp/office.json

Name a file that doesn't exist to start a new decision. Each change is saved as you make it.

| Key | What it does |
|-|-|
| Arrows, `h` `j` `k` `l`, Page Up, Page Down | Move |
| Enter, or start typing a number | Edit. Enter then goes down, Tab goes right and Esc cancels |
| Delete, Backspace | Blank a cell, a unit or a limit |
| `c`, `o` | Add a concern or an option, and be asked for each of its entries |
| `x` | Remove the option in this row or, from a concern's settings, that concern |
| `[`, `]` | Lower or raise this column's weight by 1 |
| `s` | Sort the rows by rank |
| `u`, `r` | Undo, redo |
| `e` | Export the table and an explanation as Markdown, in the working folder |
| `?`, `q` | Help, quit |

Type a limit as `<= 4800`, `>= 50` or `50 to 120`.

## What's proved

These hold for every table, in exact arithmetic. src/rules.stet defines a score and a win.

- An option is the winner exactly when it has a value within every absolute limit, and its lowest
  possible score is above the highest possible score of every other option that fails none.
- An option's score depends only on the concerns and its own cells. Adding or removing an option
  leaves those as they were for every other.
- However the blanks are filled in, each score stays inside its range, and a winner stays the winner.
- At the weight that's found for a flip, the option that it names wins. No nearer weight on that
  side gives a new winner, and if no flip is found on a side, there is none.

## What's only tested

- Everything between those results and your eyes: rounding scores, the order of the ranks, picking
  the closest call, the strips' cells, the wording, the screen and the export.
- The keys, reading what you type, and undo.
- Saving, including a full disk, a power cut and two people editing one file at once, and that an
  export asks before it replaces a file.

The winner and the flips are also compared with a slow model, and the built program is run on 1,000
options by 30 concerns. A file is checked as it's read, and one that isn't a decision is left alone.
Indexes and conversions that aren't proved safe are checked at run time.
