# Notes

## Open questions
None.

## Rules that must always hold
These are about a game that only unmakes its own latest move, since the check on an Undo has a limit, which README.md gives.

1. Each player's pieces on the board, in hand and captured add up to the starting number.
2. Carried pieces keep their order as they are dropped.
3. Undoing a move restores every tower exactly, and the rest of the game too.
4. Every legal move is listed, none is listed twice, and no other move can be made.
5. No tower is over the height limit, and the bitboards show who really tops each tower.
6. A game is over just when a goal has been reached or the player to move has no move.
7. A forced win holds against every defense, and none within the depth asked for is missed. No verdict is wrong, even by a ply or by a rare chance. So judging, solving and the forced win agree wherever they overlap.
8. Judging, solving and the forced win leave the designer's game as it was, and a request always gets the same answer and steps.
9. Two different positions are never taken for one, except for mirror images where the designer has asked for that. Even then no answer changes: it's about the position as it was given, with that position's own moves in their usual order.
10. Judging never takes more steps than its limit, and solving never holds more positions than its limit. Solving succeeds just when their count is within the limit, with mirror images as one if that's asked for.
11. Listing, making and undoing moves, and searching for a win, never allocate. Judging allocates nothing but room for its answer.
12. Checking a program that lists, counts, makes and unmakes moves never warns of an unproved guard in the package, however many of those calls a function has, and in whatever order.

## Other rules
- A position may repeat.
- Both players' pieces overflow in the same way, whoever moved.
- A spread can uncover the opponent's road or push out the mover's own pieces, and so lose. If one move reaches the goal for both players, the mover wins. In a position that's set up that way, the player who isn't to move wins.
- A road's squares touch along an edge. On a board that's one square across, a road has to run its length.
- Roads, flips and turns go by the board's whole rectangle, even if a side is all holes. So `. . #` has no road, and no flip from left to right.
- `set_up` accepts captured pieces even where overflow is returned, so such a game can be set up with its goal of captures reached.
- Spreads are different moves if they differ in their start, direction or drops, even where overflow leaves the same position.
- The order of the moves is fixed, so a seeded game always plays out alike. Placements come first, by square. Spreads follow by square, then up, right, down and left, then by distance, and then by drop mask.
- `game_is_over` is the reason only once a goal has been reached. A player who has lost by having no move is told what's wrong with the move that they tried.
- An Undo also fits a copy of its game, or a game with the same start and moves.
- Of several quickest wins, `forced_win` gives the one whose move is listed first. In `winning_line`, each player makes the first listed of their best moves.
- A forced win has an even number of plies if all of the defender's last moves lose at once. A game that's over has no forced win.
- Once every move has a win or a loss, greater depths take no more steps, so the depth that was asked for counts as finished. A game that's over is judged that way too, whatever the depth or the limit on the steps.
- The steps that judging reports include those of a depth that it didn't finish. A limit of just the steps that a depth needs finishes that depth.
- Rules are other rules if any of their fields differs, even one that makes no difference to play from that position.
