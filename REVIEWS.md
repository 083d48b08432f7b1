# Reviews

## 2027-01-07, of 428ffcb

Three bugs, all in the export. None was found in the scores, the winner, the flips or the values.

### Bugs, worst first

The first two need a disk that stalls, which strace stood in for. Both begin with
examples/office.json, as office.json, in an otherwise empty folder.

**1. An update that stalls as it renames the export freezes the program, with no warning.**
- Input: run the command below. Press `e` and Enter. Type `4200` and Enter, then `3333` and Enter.

      strace -f -o /dev/null -P office.md -e trace=renameat \
        -e inject=renameat:delay_enter=20s howclose office.json

- Right: after 3 seconds I read "office.md is no longer kept up to date", and 3,333 is entered and
  saved. README.md's "Exports" and rules 12 and 13 in NOTES.md say so, and that's what happens with
  `faccessat2` in place of `renameat`.
- Seen: no key works for the whole 20 seconds, and the screen still reads "Canal House wins" and
  "It's kept up to date until you quit". If SIGHUP comes 6 seconds in, as when I close the frozen
  window, the run ends with "the grace period after a signal ran out". The 3,333 is lost, and
  office.md names Canal House while office.json has Old Mill winning. I'm told of neither.

**2. An export by `e` waits for a stalled disk without limit, and no change can be made meanwhile.**
- Input: put any text in office.md, and run that command with `faccessat2` for both `renameat`s.
  Press `e`, Enter and `y`. Type `3333` and Enter.
- Right: the change is made and saved without waiting out the stall, since "Trouble with the export
  never keeps a change from being made or saved" (the ticket, and rule 13). Only office.md is slow.
- Seen: 3,333 isn't entered or saved until the 20 seconds are over.

**3. In the export, "stops winning" turns into a list if the winner's name begins like one.**
- Input: in a new decision, add the concerns Light and Quiet, each weighing 20 and running from 0 to
  10. Add the option `+ Garden` with 4 and 8, and Birch with a blank and 1. Export.
- Right: the line begins `\+ Garden`, so that it reads as on the screen (rule 6). Names are already
  escaped that way in the export's bullets.
- Seen: the line is `+ Garden stops winning if Quiet weighs 17.14, not 20 (-2.86).` By CommonMark's
  rules that's a bullet about "Garden", which could be another option. `- Garden`, `2. floor` and
  `1) Ash` begin lists too. I read the file's text, as there was no Markdown renderer to hand.

### For the owner to decide

These are gaps that README.md or NOTES.md names. I tried each, and each could hurt a user.
- **Should an export that was edited by hand be replaced?** Today the next change leaves it alone
  and warns, so the report is behind until you export again. This is NOTES.md's open question.
- **May a write by another program be lost in the instant before a save?** With the rename slowed,
  what I wrote to office.json then was replaced without a word. The same goes for the export, which
  README.md didn't say.
- **Should names that look alike be twins?** `Canal House` with a no-break space, as a paste may
  bring, is taken beside `Canal House`, and so are the two Unicode spellings of `Café`. The
  sentences then can't be told apart.
- **Should an export mention a file's twins?** It reads "Canal House wins with 57.5, 4.0 ahead of
  Canal House." Only whoever opened the file gets the notice.
- **Should an export say that its decision wasn't saved?** If a colleague has changed FILE, my
  export goes on following my unsaved version. It named Canal House while FILE had Old Mill winning.
  I see "Not saved", but the report's readers don't.
- **Is 8 seconds a change acceptable** at 1,000 options by 30 concerns, when nearly every option
  would win at some weight? At 100 options it's 0.1 seconds.

### What I tried

All of it was on the built program, in a terminal.
- 1,500 generated tables, with ties, blanks, estimates, limits and the largest and smallest numbers.
  Their winners, and 11,000 weights and values that their exports name, agree with exact fractions.
- 300 runs of 60 random commands. Each kept export was word for word a fresh one, and none panicked.
- An export that's deleted, edited, emptied, or replaced by a link, a folder or a pipe, and odd names
  for one. A full disk, locks, signals, keys in one burst, and two runs on one file and one export.
- A FILE that's cut short, doubled, malformed, deleted in use, linked or in another folder.
- Odd numbers, pastes, function keys, long names, and windows down to 1 by 1.
- 10,000 options by 10 concerns, 20 by 300, and 1,000 by 30 all tied or all blank. A change takes
  under a second in each.

## 2027-01-07, second review, of ddb2bee

Three more bugs, each of which loses something that was entered. The code is as it was for the
review above, so that one's bugs and questions still stand. I saw no wrong score, winner or flip.

### Bugs, worst first

**1. Alt-Backspace in an entry blanks the cell at the cursor, and saves that without a word.**
- Input: open a copy of examples/office.json. Press `o`, type `Barn Lofy`, and press Alt-Backspace,
  which rubs out a word in a shell. The terminal sends Esc and Backspace in one piece (tmux's
  `M-BSpace`, or the bytes 1b 7f).
- Right: it rubs out `Lofy`, or does nothing. Naming a new option mustn't change another's rent.
  "What I entered isn't lost without my being told" is rule 7 in NOTES.md.
- Seen: the entry closes, Canal House's rent of 4,000 becomes `?` on the screen and in the file, and
  Canal House no longer wins. There's no notice. `u` brings it back only if I spot it before I quit.
  What I go on typing is taken as commands: `Annex` and Enter exported to `office.mdx`. Alt-B, a
  word back, closes an entry too, so Enter, Alt-B, `5` and Enter made the rent 5.

**2. Closing the window while a slow change is worked out loses all the unsaved work, with no copy.**
- Input: make the table below, and open it. Add a line break to big.json from elsewhere, as a
  colleague's change. Type `4200` and Enter, and wait for "Not saved". Type `3333` and Enter, and
  close the terminal a second later.

      import json
      json.dump({
          "concerns": [{"name": "Rent", "weight": 60, "useful": {"worst": 20000, "best": 0}},
                       {"name": "Size", "weight": 40, "useful": {"worst": 0, "best": 20000}}],
          "options": [{"name": f"Office {i}", "values": [i, i]} for i in range(1, 10001)],
      }, open("big.json", "w"))

- Right: unsaved-decision-1.json has my work. README.md says that "unsaved work goes to a copy
  however you quit", and NOTES.md says so too. That's what happens with the office example.
- Seen: there's no copy, and both 4,200 and 3,333 are gone, though the disk is well. Without the
  colleague's change, 4,200 is saved and 3,333 is lost. A change takes 14 seconds in this table.

**3. A save that stalls freezes the program with no "Not saved", and closing it then loses the work.**
The review above stalled the export. This is FILE, and no export is needed.
- Input: run the command below on a copy of examples/office.json. Type `4200` and Enter, and send
  SIGHUP 6 seconds later, as when I close the frozen window.

      strace -f -o /dev/null -P office.json -e trace=faccessat2 \
        -e inject=faccessat2:delay_enter=20s howclose office.json

- Right: 4,200 ends up in office.json or in a copy, as for bug 2. Only FILE is slow, and the working
  folder would take a copy.
- Seen: nothing is drawn after Enter. The run ends with "the grace period after a signal ran out",
  office.json has 4,000, and there's no copy. It's the same with FILE in another folder.
- A colleague's stall does it too. With their run held for 60 seconds in its `renameat` of
  office.json, my own run, with no strace, froze for 59 seconds at `4200` and Enter, and said nothing
  meanwhile. In another try I closed my terminal 8 seconds in, and 4,200 was lost, with no copy.

### For the owner to decide

- **Should quitting warn me if FILE no longer holds my work?** I typed 4200, and it was saved. Then
  FILE was put back as it had been, or deleted, and I quit with no further change. The exit code was
  0, with no warning and no copy. Rule 7 could be read either way.
- **Should a sentence be cut at two rows when the window has room?** Call Canal House "Canal House,
  Prinsengracht 263, second floor", and Rent "Rent including service charges". At 80 by 40, the
  closest value ends in … before any of its numbers, beneath 16 empty rows. The export has it all.
- **Are slow changes acceptable whenever dearer options tend to be bigger?** README.md only warns of
  tables in which nearly every option would win at some weight, but in bug 2's table just two would.
  With 4 concerns, and rent within 10% of a fixed price for the size, a change took 0.2 seconds at
  1,000 options, 8 at 10,000 and 45 at 20,000. A like table of 1,000 by 30 took 4.
- **Should a copy of unsaved work be as private as FILE?** With FILE at mode 600, the copy was 644,
  and so was the export.
- **Should `[` and `]` be the weight's keys?** They also begin a terminal's escape sequences. A Down
  arrow whose bytes came 60 ms apart, as they might on a poor link, lowered Rent's weight and saved
  it. Esc and `[` that came together were both dropped, so the entry that I had cancelled stayed
  open and was added to.

### What I tried

All of it was on the built program, in a terminal, and nothing else went wrong.
- Ending a run that has unsaved work by closing the terminal, by Ctrl-Z and then `kill` or `exit`,
  with standard error full, and with the working folder gone. A restart after a kill in mid-save.
- 400 signals, hangups and Ctrl-Cs at random moments in a stream of changes. The export always
  matched FILE. An update that had timed out didn't land later on top of a new export.
- 204 runs with an I/O error aimed at one system call after another. Every change was saved, and an
  export that had been written was up to date or warned of.
- 200 runs of 50 random commands, each then wholly undone and wholly redone. 8,000 changes in one
  run. Undo keeps about 0.6 MB a change at 1,000 options by 30 concerns.
- 36 hand-written files, with repeated or unknown keys, other versions and numbers that don't fit.
  25 ways to name FILE, with bytes that aren't UTF-8, 255 characters, devices and dangling links.
- Alt and Ctrl keys, pastes of several cells, suspending in an entry, resizing, the help in a short
  window, and names with wide characters and emoji.
