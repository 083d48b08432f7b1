# Notes

## Open questions about the spec
- **Can an option win while its cell under an absolute limit is blank?** It might fail that limit,
  so here it can't. It still counts as a rival of the others until the cell is filled in.
- **Do ranges that only touch overlap?** Here they do, so an exact tie has no winner.
- **When one weight moves, what do the others do?** Here they keep their values, so their shares of
  the total change in proportion.

## Rules that must always hold
1. An option that fails an absolute limit never wins, whatever the weights are.
2. Adding or removing an option never changes another option's score.
3. However I fill in the blanks, an option's score lands inside the range that I was shown.
4. No winner is declared while the leading ranges overlap, so filling in a blank never takes a win
   away.
5. If I'm told that another option wins at some weight, it does when I type that weight, and no
   nearer weight would have done.
6. The export says what the screen says.
7. What I entered isn't lost without my being told, and nobody else's file is overwritten unasked.
