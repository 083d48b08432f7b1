# Reviews

## 2027-01-07, of 428ffcb

Three bugs, all in the export. None was found in the scores, the winner, the flips or the values.

### Bugs, worst first

The first two need a disk that stalls, which strace stood in for. Both begin with
examples/office.json, as office.json, in an otherwise empty folder.

**1. An update that stalls as it renames the export freezes the program, with no warning.**
- Input: run the command below. Press `e` and Enter. Type `4200` and Enter, then `3333` and Enter.

      strace -f -o /dev/null -P office.md -e trace=renameat \
        -e inject=renameat:delay_enter=20s howclose office.json

- Right: after 3 seconds I read "office.md is no longer kept up to date", and 3,333 is entered and
  saved. README.md's "Exports" and rules 12 and 13 in NOTES.md say so, and that's what happens with
  `faccessat2` in place of `renameat`.
- Seen: no key works for the whole 20 seconds, and the screen still reads "Canal House wins" and
  "It's kept up to date until you quit". If SIGHUP comes 6 seconds in, as when I close the frozen
  window, the run ends with "the grace period after a signal ran out". The 3,333 is lost, and
  office.md names Canal House while office.json has Old Mill winning. I'm told of neither.

**2. An export by `e` waits for a stalled disk without limit, and no change can be made meanwhile.**
- Input: put any text in office.md, and run that command with `faccessat2` for both `renameat`s.
  Press `e`, Enter and `y`. Type `3333` and Enter.
- Right: the change is made and saved without waiting out the stall, since "Trouble with the export
  never keeps a change from being made or saved" (the ticket, and rule 13). Only office.md is slow.
- Seen: 3,333 isn't entered or saved until the 20 seconds are over.

**3. In the export, "stops winning" turns into a list if the winner's name begins like one.**
- Input: in a new decision, add the concerns Light and Quiet, each weighing 20 and running from 0 to
  10. Add the option `+ Garden` with 4 and 8, and Birch with a blank and 1. Export.
- Right: the line begins `\+ Garden`, so that it reads as on the screen (rule 6). Names are already
  escaped that way in the export's bullets.
- Seen: the line is `+ Garden stops winning if Quiet weighs 17.14, not 20 (-2.86).` By CommonMark's
  rules that's a bullet about "Garden", which could be another option. `- Garden`, `2. floor` and
  `1) Ash` begin lists too. I read the file's text, as there was no Markdown renderer to hand.

### For the owner to decide

These are gaps that README.md or NOTES.md names. I tried each, and each could hurt a user.
- **Should an export that was edited by hand be replaced?** Today the next change leaves it alone
  and warns, so the report is behind until you export again. This is NOTES.md's open question.
- **May a write by another program be lost in the instant before a save?** With the rename slowed,
  what I wrote to office.json then was replaced without a word. The same goes for the export, which
  README.md didn't say.
- **Should names that look alike be twins?** `Canal House` with a no-break space, as a paste may
  bring, is taken beside `Canal House`, and so are the two Unicode spellings of `Café`. The
  sentences then can't be told apart.
- **Should an export mention a file's twins?** It reads "Canal House wins with 57.5, 4.0 ahead of
  Canal House." Only whoever opened the file gets the notice.
- **Should an export say that its decision wasn't saved?** If a colleague has changed FILE, my
  export goes on following my unsaved version. It named Canal House while FILE had Old Mill winning.
  I see "Not saved", but the report's readers don't.
- **Is 8 seconds a change acceptable** at 1,000 options by 30 concerns, when nearly every option
  would win at some weight? At 100 options it's 0.1 seconds.

### What I tried

All of it was on the built program, in a terminal.
- 1,500 generated tables, with ties, blanks, estimates, limits and the largest and smallest numbers.
  Their winners, and 11,000 weights and values that their exports name, agree with exact fractions.
- 300 runs of 60 random commands. Each kept export was word for word a fresh one, and none panicked.
- An export that's deleted, edited, emptied, or replaced by a link, a folder or a pipe, and odd names
  for one. A full disk, locks, signals, keys in one burst, and two runs on one file and one export.
- A FILE that's cut short, doubled, malformed, deleted in use, linked or in another folder.
- Odd numbers, pastes, function keys, long names, and windows down to 1 by 1.
- 10,000 options by 10 concerns, 20 by 300, and 1,000 by 30 all tied or all blank. A change takes
  under a second in each.
