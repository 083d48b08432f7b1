# Notes

## Rules that must always hold
1. An option that fails an absolute limit never wins, whatever the weights are. Nor does one whose
   estimate might fail one.
2. Adding or removing an option never changes another option's score.
3. No winner is declared while the leading ranges overlap. However I fill in the blanks or narrow
   the estimates, each score lands inside the range that I was shown, and no win is taken away.
4. What I'm told of a weight comes true when I type it. If another option is said to win there, no
   nearer weight would have done. If the winner is said to stop winning, no smaller move of any one
   weight would have done. If there's a winner and I'm told "never", it wins however far I go.
5. If I'm told that an option wins at a value, or stops winning at one, it does when I type that
   value. No smaller change, in steps, loses the win than the closest value's.
6. The export says what the screen says. After any change, my latest export of this run is word for
   word what a fresh one would be, or I'm told that it's no longer kept up to date.
7. What I entered isn't lost without my being told, and trouble with the export never keeps a change
   from being made or saved. However the run is ended, short of a kill, the change under way and all
   before it are in the file or a copy, or are printed, even if the disk stalls.
8. Nobody else's file is overwritten unasked, and a write that was given up on never lands on a
   newer one by any run of this program. But a write can't be called off after its last check of the
   file, so one that stalls there replaces what another program, such as an editor, saves meanwhile.
9. No name that I type makes twins of two options, or of two concerns.
10. No key with Alt changes the decision or closes an entry.

## Other rules that a user would notice

### Entries
- A value has up to 6 decimal places and is within about ±9.2 trillion. A weight has up to 2 and
  isn't negative. Anything else is refused, never rounded. A comma may only separate thousands.
- An estimate may also be typed as `35–50`, but not `35-50`, since a hyphen is only a minus sign.
  One with equal ends is a plain value, and a backward one is refused. Only a cell can hold one.
- A limit may be typed with `≤` or `≥`. A bare number is a ceiling if less is better, and otherwise
  a floor.
- A new concern has a weight of 10, and runs from 0 to 10.
- An entry that gives Worst the value of Best, or the reverse, swaps them. A notice says so until
  the next key, among a new concern's questions too, and one undo puts both back.
- Any key but a letter, a space or a command begins an entry. A paste is only taken into an open
  one. An entry that's refused stays open.
- A key with Alt runs no command. In an entry, Alt-Backspace and Alt-D rub out a word, and Alt-B and
  Alt-F move by one. Two Escs are only Alt-Esc if they arrive together.
- A name that's typed can't be blank, even if the file's was. Control characters in a file's names
  are shown as �.
- Names are compared exactly, but for white space at their ends. An option may share a name with a
  concern. Entering something's own name again is never refused as a twin. Its tabs and other
  control characters are replaced as in any entry, unless that would make it another's name.
- A file that has twins keeps its names. It opens with a notice of just the first repeat, looking at
  options before concerns.
- Undo goes back as far as the start of the run.

### Scores and ranks
- Weights needn't add up to anything. If they're all 0, there are no scores.
- Scores are compared exactly, and a half goes up when they're shown. Ranges that only touch
  overlap, so an exact tie has no winner.
- A blank ranges from the worst useful value to the best, and an estimate from its worse end to its
  better, even if a limit excludes part of that.
- A value that's exactly on a limit meets it. An estimate that's wholly within a limit meets it, and
  one that's wholly outside fails it. Any other is marked ? and leaves the limit open, as a blank
  does. An option can't win while it leaves a limit open, but it still counts as a rival.
- An option that's ruled out keeps its score, but has no rank and is nobody's rival. One that meets
  every limit and has no rivals wins, whatever its score.
- Ranges are ranked by their middles, and ties share a rank. Until there's a winner, each option
  that could still come first has a ? by its rank, and "No winner yet" names those leaders by rank.
- The verdict asks me to fill in or narrow down one of the leaders' blanks and estimates. Those that
  leave a limit open come first, then the one that spans most of the score, then the top row, then
  the leftmost. One that spans nothing and leaves no limit open doesn't count.
- The verdict measures a win against the rival that could score most. Of two that are equally near,
  it names the top row, so sorting can change the sentence.

### How close it was
- When one weight moves, the others keep their values, so their shares change in proportion.
- A flip is the first weight, in hundredths, at which another option wins outright. A tie or an
  overlap on the way there isn't a flip. While there's no winner, any outright win is one.
- A win is lost at the nearest weight, in hundredths, at which the winner is no longer the winner. A
  tie or an overlap counts, and so does a weight of 0. A side that has a flip shows only the flip.
- If there's no closest call, or it overshoots the smallest move that loses the win by more than
  0.01, a "stops winning" line after the verdict gives that move.
- Moves are compared in the weights' own units. Of equal ones, it's the leftmost concern's, and down
  before up.
- A cell's sentence gives each unbroken stretch of plain values that has a winner, lowest first,
  with all else unchanged. Limits count. It follows any sentence about its option's limits, and the
  weight's sentence is only on the concern's settings.
- Values are tried in multiples of the concern's step. That's the largest power of ten that's at
  most a thousandth of the distance from Worst to Best, and of which Worst, Best and the limit's
  ends are all multiples. It's never under 0.000001, and entries aren't rounded to it.
- The closest value may lose the win to a tie, an overlap or a limit, so even an only option may
  have one. If no value loses the win, there's none. A change is measured as a share of the distance
  from Worst to Best, and from an estimate's nearer end. Of equal shares, it's the top row's, then
  the leftmost, then down before up.

### The screen
- Rows stay where they are until they're sorted. Their letters go by row, and after Z come A2, B2
  and so on.
- In a short window the options scroll first. If it's too short for the sentences, the strips and
  one option, it leaves out the closest value, then the cell's sentence, and then the strips, with a
  note.
- A value, a Worst, a Best or a limit that's in sight is shown whole, with its mark, even if fewer
  concerns then fit. It's only cut if it's too wide as the only concern shown. All columns are
  equally wide, and rows that are scrolled out of sight don't count.
- A sentence, a warning or a notice is cut at two rows, unless the window has empty ones. Those go
  to the top one first, and never take an option's place.

### Saves and the end of a run
- An empty FILE is a new decision too, and nothing is written until the first change. A file from
  before estimates opens. An estimate is saved as its `least` and `most`.
- A save that waits 3 seconds, for the disk or for a colleague's stalled save, has failed. One that
  fails is tried again 2 seconds later, at each change and at the end. Keys only wait for a save
  while there's no "Not saved".
- Work that's still unsaved at the end goes to unsaved-decision-N.json in the working folder. If
  that fails or waits 3 seconds, the work goes to standard output, and if the window has been
  closed, the program waits for as long as the copy takes. The exit code is then 1, unless a signal
  ended the run. Otherwise Ctrl-C exits with 130.

### Exports
- The export lists the options by rank, and has in full any text that the screen cuts short with ….
  It has the cells' sentences by rank and then by column, but for those that say "at any value" or
  "No value".
- An export never replaces FILE, or takes its name before the first save. It only replaces another
  file after `y`.
- Only a change updates the export, undo and redo included. There's no question and no notice, and
  it's written even if it's been deleted or the save failed.
- An export or an update that waits 3 seconds for the disk has failed, and keys wait for it until
  then. An export that fails isn't kept up.
- An update that fails, or finds that something else has written the file, isn't tried again. Its
  warning goes beneath any "Not saved", stays until an export succeeds, and doesn't change the exit
  code. If it's still there at the end, its first sentence goes to standard error too.
