# How Close Was That Choice

`howclose` is a weighted decision matrix for the terminal. It ranks your options, and shows how far
each weight, or each value, would have to move before a different one won.

```
Which office?
                          Name │           Rent     Travel time       Room size
                          Unit │            EUR             min              m²
                        Weight │       50 (50%)        30 (30%)        20 (20%)
                         Worst │          5,000              55              80
                          Best │          3,000              15             180
                         Limit │        ≤ 4,800
Rank ─ Option ────────── Score ┼────────────────────────────────────────────────
 ★ 1 A Canal House        57.5 │          4,000              25             130
   2 B Old Mill           53.5 │          3,400              45             110
   3 C Station Loft       52.0 │          4,600              10             140
 out D Glass Tower        50.0 │        ✗ 5,200              15             200
───────────────────────────────┼────────▼────────────▼─────────────▼────────────
              Winner by weight │ C━━━━A━━B━━━━━  B━━A━━C━━━━━━━  A━━━━━━C━━━━━━
              Flips if lowered │     -18.34 → C       -8.01 → B         -20 → ?
               Flips if raised │     +13.34 → B      +22.01 → C      +55.01 → C

Canal House wins with 57.5, 4.0 ahead of Old Mill.
Closest call: Old Mill wins if Travel time weighs 21.99, not 30 (-8.01).
Closest value: Canal House stops winning if Rent for Canal House is 4,160, not
4,000 (+160).
Rent for Canal House: Canal House wins up to 4,159. Old Mill wins from 4,161 up.
```

A value earns none of its concern's weight at Worst, all of it at Best, and a proportional share in
between. A blank cell makes the score a range. Each strip runs from no weight, at the left, to all
that matters, at the right. Its letters say who would win there, dots mean that nobody would, and ▼
is where the weight is now.

Beneath a strip, `+13.34 → B` is a flip: add that much to the weight, and B wins. `-20 → ?` means
that the win is lost there, to a tie or an overlap, and that nobody else wins by going further. If
there's a winner, `never` means that it still wins however far the weight goes that way.

A tie or an overlap can end a win long before any flip. If there's no closest call, or it overshoots
by more than 0.01, a line after the verdict gives the smallest move that loses the win, as in "Ash
stops winning if Light weighs 22, not 20 (+2)."

## Estimates

If you only know a value roughly, type `35 to 50` or `35–50`. The score then ranges from the
estimate's worse end to its better. An estimate that's wholly outside a limit fails it, with ✗. One
that's partly outside shows as `? 35–50`, and its option can't win until you narrow it down. While
there's no winner, the verdict says which blank or estimate matters most.

## How far a value could be off

With the cursor on a cell, the last sentence says who would win if that cell held each plain value,
with all else unchanged. Limits count, and nobody wins at the steps between two stretches. What a
weight could do is said on its concern's settings.

While there's a winner, "Closest value" is the smallest change to any one cell that loses the win,
to a tie, an overlap or a limit. A change is measured as a share of its concern's distance from
Worst to Best, and from an estimate's nearer end. If no value loses the win, there's no such
sentence.

Both try values in multiples of the concern's step. That's the largest power of ten that's at most a
thousandth of the distance from Worst to Best, and of which Worst, Best and the limit's ends are all
multiples, but never under 0.000001. What you type isn't rounded to it.

The export has the closest value, and the sentence of each cell whose value matters. A short window
leaves these sentences out before the strips, and says "some sentences don't fit".

## Running it

    stet build
    cp examples/office.json tmp/office.json
    tmp/main tmp/office.json

Name a file that doesn't exist to start a new decision. Each change is saved as you make it. A link
that leads out of the working folder is refused, so name such a file by its own path. A file from
before estimates still opens, but once it's been changed, an older `howclose` refuses it.

| Key | What it does |
|-|-|
| Arrows, `h` `j` `k` `l`, Page Up, Page Down | Move |
| Enter, or start typing a number or a sign | Edit. Enter then goes down, Tab goes right and Esc cancels |
| Delete, Backspace | Blank a cell, a unit or a limit |
| `c`, `o` | Add a concern or an option, and be asked for each of its entries |
| `x` | Remove the option in this row or, from a concern's settings, that concern |
| `[`, `]` | Lower or raise this column's weight by 1 |
| `s` | Sort the rows by rank |
| `u`, `r` | Undo, redo |
| `e` | Export the table and an explanation as Markdown, in the working folder, and keep that up to date |
| `?`, `q` | Help, quit |

A key with Alt never runs a command or closes an entry. In an entry, Alt-Backspace and Alt-D rub out
a word, and Alt-B and Alt-F move by one. A terminal sends Alt as Esc and then the key, so an Esc
counts as Alt if the next key comes within 50 ms, or if both were typed while the program was busy.
A second Esc only does that if the two arrive together.

Type a limit as `<= 4800`, `>= 50` or `50 to 120`. `≤` and `≥` work too.

To reverse a scale, give Worst the value of Best, or Best that of Worst. They swap, and you're told.

You can't give an option another option's name, or a concern another concern's. That only covers
names that you type. A file that already has such twins opens, saves and exports with its names
unchanged, so its explanation can't tell them apart until you rename one. It opens with a notice of
just the first repeat, looking at options before concerns.

## Exports

Once an export has been written, each change writes it again until you quit, undo and redo included.
If it's been deleted, the next change brings it back. Only the latest export is kept up, and a new
run keeps none up until you export.

If an update can't be made, you read "office.md is no longer kept up to date. Press e to export
again." That stays until an export succeeds, and you're reminded as you quit. It happens if the disk
fails or takes over 3 seconds, and also if something else has edited or replaced the file, which is
then left alone. Your change is made and saved all the same.

## A disk that stalls

A save that has waited 3 seconds has failed, whether for the disk or for a colleague's stalled save,
and you read "Not saved: the disk isn't answering." Keys only wait for a save while there's no such
warning. It's tried again until it works, and if you quit first, your work goes to a copy. That can
take 3 seconds for a last try at FILE, and 3 for the copy, after which it's printed instead. If
the window has been closed by then, the program waits for as long as the copy takes.

An export and an update get 3 seconds each too, and keys wait for them. The update then gives its
warning, and the export says "Not exported: the disk isn't answering." Keys that are still waiting
when you close the window don't count.

There are three stalls that the program can't get out of.
- **Opening FILE** waits for as long as the disk does. Nothing has been entered yet, and Ctrl-C works.
- **The last step of a write,** from its final check that the file is unchanged to the rename that
  puts the new one in place, can't be called off. You're told after 3 seconds and can go on, but
  that write lands when the disk answers, so a file may appear after "Not exported". This run and
  your colleagues' write nothing more to that file until then, so it never lands on their newer
  versions. But if another kind of program, such as an editor, writes to the file during that very
  stall, its version is replaced.
- **A terminal that has stopped taking output** holds up the end of the run, and so the copy, until
  it takes output again or is closed.

## What's proved

These hold for every table, in exact arithmetic. src/rules.stet defines a score and a win.

**Scores**
- The text of a score is its exact value rounded to the nearest tenth, from 0 to 100. A better
  value never lowers it.
- That text depends only on the concerns and the option's own cells. Adding or removing an option
  leaves those as they were for every other.
- However the blanks are filled in and the estimates narrowed, each score stays inside its range,
  both exactly and as rounded.

**The winner and the ranks**
- An option is the winner exactly when it has a value, or the whole of an estimate, within every
  absolute limit, and its lowest possible score is above the highest possible score of every other
  option that fails none. Filling in blanks or narrowing estimates never takes that away.
- The leaders are the options that fail no limit, and that aren't sure to be beaten by one which
  meets every limit.
- A rank has a ★ exactly when its option is the winner, and reads "out" exactly when it fails a
  limit. It has a ? exactly when its option is a leader that hasn't won. A value or an estimate has
  a ✗ put before it exactly when it's wholly outside its limit, and a ? exactly when it's partly
  outside.
- An option's place is one more than the number whose ranges have a higher middle. The runner-up is
  the winner's rival with the highest possible score. Options that fail a limit count for neither.
- The cell that's chosen for "Fill in" or "Narrow down" is a leader's. Cells that might fail a limit
  come first, and then the one that spans most of the score. None is chosen only if no leader's cell
  might fail a limit or spans any of the score.

**Flips**
- At the weight that's found for a flip, the option that it names wins. No nearer weight on that
  side gives a new winner, and if no flip is found on a side, there is none.
- The flip that's chosen as the closest call is real, and no smaller move of any one weight, up or
  down, gives a new winner. If none is chosen, there is none.
- If there's a winner, and nothing is found for a side of a weight, which reads "never", it wins at
  every weight on that side. What's found for "→ ?" is the nearest weight on its side at which the
  win is lost. Nobody wins there, and that side has no flip.
- At the weight that's chosen for "stops winning", the winner no longer wins, and no smaller move of
  any one weight loses the win. If none is chosen, either no move loses the win, or the closest call
  overshoots the smallest that does by 0.01 at most.

**Values**
- An option wins at every value in a stretch that's found for it, even between two steps. Every
  multiple of the step that gives a winner is in one of that winner's stretches.
- The value that's chosen as the closest is a multiple of the step, and the winner no longer wins
  there. No multiple in any cell loses the win by a smaller share. If none is chosen, none loses it.
- Both hold for the step that the program works out. That it's the right size is only tested.

**Changes**
- An entry changes only its own field, though Worst and Best may swap, which always sets a notice.
- Sorting puts the options in rank order, each once and with its own values. Removing takes the
  cursor's option, or its concern and that column's values, and nothing else.
- Raising or lowering a weight changes nothing else, and never takes it below 0. That `[` and `]`
  move it by 1 is only tested.
- No name that you type gives two options, or two concerns, the same name, unless they already had
  it. Names that only look alike count as different.

**Files**
- Every change, undo and redo included, leaves the decision waiting to be saved. A try at saving it
  either has that very decision written, or records a problem for the "Not saved" warning.
- Files are only written by a save, a copy of unsaved work, an export and an export's update.
  - A save first checks that FILE holds what this run read from it or tried to write to it.
  - A copy never replaces a file.
  - An export replaces a file only with leave, and after checking that it isn't FILE.
  - An update checks that too, and that the file is missing or holds the text that's remembered for
    the export.
- After a change, a try at an update either writes that very decision's report, or stops keeping the
  export up and sets its warning. It leaves the decision, the notice, any open entry and "Not
  saved" as they were.
- Once FILE has been opened, files are only reached through the few calls in src/disk.stet, which
  are the ones that can give up on a stalled disk.
- An export that isn't written neither takes the last one's place nor ends its warning.

**Where the proofs stop**
- They cover the results that are worked out, the text of a score, and the marks on ranks and
  values. The rest of what you read is only tested.
- They don't say that a save or an update is tried, or that it succeeds on a healthy disk, or that
  nothing is written without a change. Those are only tested.
- Each write is made on a thread of its own. What's asked for and what that thread then does are
  proved, but it's only tested that the one gets to the other, for the right file, and that its
  outcome gets back. So is passing the decision to the task that saves it, and its problem back to
  the screen.
- They don't rule out a crash or a hang, so the limit of 3 seconds is only tested. `stet prove` also
  assumes that a few of the program's own calls return, and lists them.
- Another program's write to FILE or to the export can be lost, if it lands between the check and
  the write. That's an instant, unless the disk stalls just then.

## What's only tested

- The sentences, the other numbers as they're written, the order of options that tie, the choice
  among equal moves, shares or spans, the strips' cells, and where each thing is drawn. A slow model
  checks the scores, the ranks, the verdict, the flips, the lost wins, the closest call, each cell's
  sentence and the closest value, mostly as they're worded, on tiny generated tables. The strips'
  cells are compared with tables that have those weights, and the letters, the ranks and the notes
  on scrolling are read from screens of up to 300 options.
- That the export says what the screen says. Both are read back as text and compared, on generated
  tables of up to 5 options by 3 concerns. The flips and lost wins that are shown are typed in, too,
  as is the farthest weight on a side that reads "never". So are the ends of a cell's stretches, the
  closest value and narrower estimates, on tables of up to 3 options.
- That a cell's stretches come lowest first, end on steps, and aren't split where they could be one.
- What a short window leaves out, and that numbers and sentences aren't cut while there's room.
- That "stops winning" is left out when the closest call says as much.
- That a name is refused only if it would make twins, and the notice for a file that has some.
- The words of the notice of a swap, and that it's drawn until the next key.
- That a decision reads back from the JSON that's written for it, and that older files open.
- The keys, reading what you type, and that undo goes back through every change. Each ASCII key, and
  keys such as the arrows, are pressed with Alt in the table, in entries and in the dialogs.
- That a save is tried after each change and again at the end, that its warning is drawn, and that
  unsaved work goes to a copy however you quit, even in a slow change. This includes a full or
  failing disk and two people editing one file at once. A kill or a power cut leaves FILE whole.
- That a stalled save, update or export gives up, and that no write that was given up on lands on a
  newer one by any run. The built program has each kind of system call on those files stalled in
  turn, by strace. Without a strace that works, that script is skipped.
- That only `y` lets an export replace a file, and that it never takes the name of a FILE that has
  yet to be written.
- That an update is tried after each change, that it goes to the latest export's file,
  that the right text and version are remembered, and that its warning is drawn and printed. A model
  checks the file and the warning through generated changes, deletions, other people's writes and
  refusals by the disk. Other tests add a full, failing or hung disk, a signal, a panic, a kill, a
  power cut and two runs that keep up one export.

The built program is also run on 1,000 options by 30 concerns, with random values. A change takes
about a tenth of a second there, and half as long again while an export is kept up.

## Which tables are slow

A table is slow if it has thousands of options and they trade one concern against another, as when
dearer offices tend to be bigger, so that few are plainly worse than the best. That's so even if only
two could ever win. The time to open it, and for each change, then grows with the square of their
number. With two concerns that's about 0.2 seconds for 1,000 options and 10 to 20 for 10,000, where
random values take 0.1. With 30 concerns, 1,000 options can take 10 seconds.

If you close the window or send a signal during a change, the program finishes it and saves it, or
makes a copy, before it ends. Only a kill stops it sooner. Keys that you typed behind that change
may not count.

## What's checked as it runs

A file is checked as it's read, and one that isn't a decision is left alone. Indexes and conversions
that aren't proved safe are checked too.
