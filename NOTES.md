# Notes

## Open questions
SPEC.md describes a family of games, and leaves these rules open. Each has the answer that the package takes.

- **How is a game won?** A player who has no legal move loses. A designer may add one goal: a road of tops between opposite sides of the board, or a number of captures. There are no draws, and a position may repeat.
- **Which pieces overflow?** Those at the bottom of the tower, so that buried pieces matter. The choice between capture and return applies to both players' pieces, whoever moved, and a returned piece goes to its owner's hand.
- **How do pieces leave the hand?** One at a time, onto an empty square, in place of a spread.
- **How large can a game be?** The sizes come from the words that hold them: a board of 8 by 8, a tower of 63 and a carry of 8. There are two players, since an owner is one bit.

## Rules that must always hold
1. Each player's pieces on the board, in hand and captured add up to the starting number.
2. Carried pieces keep their order as they are dropped.
3. Undoing a move restores every tower exactly, and the rest of the game too.
4. Every legal move is listed, none is listed twice, and no other move can be made.
5. No tower is over the height limit, and the bitboards show who really tops each tower.
6. A forced win holds against every defense, and none within the depth asked for is missed.
7. Listing, making and undoing moves, and searching for a win, never allocate.
