# Notes

## Open questions about the spec
None.

## Rules that must always hold
1. An option that fails an absolute limit never wins, whatever the weights are.
2. Adding or removing an option never changes another option's score.
3. However I fill in the blanks, an option's score lands inside the range that I was shown.
4. No winner is declared while the leading ranges overlap, so filling in a blank never takes a win
   away.
5. If I'm told that another option wins at some weight, it does when I type that weight, and no
   nearer weight would have done.
6. The export says what the screen says.
7. What I entered isn't lost without my being told, and nobody else's file is overwritten unasked.
8. If there's a winner and I'm told "never", it still wins however far I move that weight that way.
9. If I'm told that an option stops winning at some weight, it does when I type that weight, and no
   smaller move of any one weight would have done it.
10. No name that I type makes twins of two options, or of two concerns.

## Other rules that a user would notice
- A value has up to 6 decimal places and is within about ±9.2 trillion. A weight has up to 2 and
  isn't negative. Anything else is refused, never rounded. A comma may only separate thousands.
- Weights needn't add up to anything. If they're all 0, there are no scores.
- When one weight moves, the others keep their values, so their shares change in proportion.
- Ranges that only touch overlap, so an exact tie has no winner.
- An option can't win while its cell under an absolute limit is blank. It still counts as a rival of
  the others.
- A flip is the first weight, in hundredths, at which another option wins outright. A tie or an
  overlap on the way there isn't a flip. While there's no winner, any outright win is one.
- A win is lost at the nearest weight, in hundredths, at which the winner is no longer the winner. A
  tie or an overlap counts, and so does a weight of 0. A side that has a flip shows only the flip.
- The closest call is the flip with the smallest move, in the weights' own units. Of equal moves,
  it's the leftmost concern's, and down before up. The move for "stops winning" is chosen likewise.
- Scores are shown to the nearest tenth, with a half going up, but compared exactly.
- The export lists the options by rank, and has in full any text that the screen cuts short with ….
- Ranges are ranked by their middles, and ties share a rank. Until there's a winner, each option
  that could still come first has a ? by its rank.
- The verdict measures a win against the rival that could score most. Of two that are equally near,
  it names the top row, so sorting can change the sentence.
- An option that's ruled out keeps its score, but has no rank and is nobody's rival.
- A blank ranges from the worst useful value to the best, even if a limit excludes part of that.
- An option that meets every limit and has no rivals wins, whatever its score.
- A value that's exactly on a limit meets it. A limit that's typed as a bare number is a ceiling if
  less is better, and otherwise a floor.
- A new concern has a weight of 10, and runs from 0 to 10.
- An entry that gives Worst the value of Best, or the reverse, swaps them. A notice says so until the
  next key, among a new concern's questions too, and one undo puts both back.
- If a window is too short for the sentences, the strips and one option, the strips are left out,
  with a note.
- Rows stay where they are until they're sorted. Their letters go by row, and after Z come A2, B2
  and so on.
- Any key but a letter, a space or a command begins an entry. A paste is only taken into an open one.
- A name that's typed can't be blank, even if the file's was. Control characters in a file's names
  are shown as �.
- Names are compared exactly, but for white space at their ends. One that's refused leaves its entry
  open. An option may share a name with a concern.
- Entering something's own name again is never refused as a twin. Its tabs and other control
  characters are replaced as in any entry, unless that would make it another's name.
- Undo goes back as far as the start of the run.
- A missing or empty FILE is a new decision, and nothing is written until the first change.
- A save that fails is shown, and tried again every 2 seconds. A file that something else has changed
  is never replaced. Work that's still unsaved at the end goes to unsaved-decision-N.json in the
  working folder, or failing that to standard output, and the exit code is 1 unless a signal ended
  the run.
- An export never replaces FILE, or takes its name before the first save.
- Ctrl-C exits with 130.
