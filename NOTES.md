# Notes

## Open questions
SPEC.md describes a family of games, and leaves these rules open. Each has the answer that the package takes.

- **How is a game won?** A player who has no legal move loses. A designer may add one goal: a road of tops between opposite sides of the board, or a number of captures. There are no draws, and a position may repeat.
- **Which pieces overflow?** Those at the bottom of the tower, so that buried pieces matter. The choice between capture and return applies to both players' pieces, whoever moved, and a returned piece goes to its owner's hand.
- **How do pieces leave the hand?** One at a time, onto an empty square, in place of a spread.
- **How large can a game be?** The sizes come from the words that hold them: a board of 8 by 8, a tower of 63 and a carry of 8. There are two players, since an owner is one bit.
- **How long may a search take?** As long as it needs, and a caller can't stop it. It doesn't remember positions, so even a tiny game is slow to search deeply: 3 by 3 with three pieces each takes 3 seconds for 19 plies and 16 for 21. A limit on the work, or a table that the caller owns, would be a new call.
- **Should rules whose goal can't be reached be refused?** They're accepted, and the game is then played to the last move with no warning. That happens with a goal of captures if overflow is returned or the goal is more than `pieces`, and with a road that the holes rule out. `set_up` also accepts captured pieces where overflow is returned.
- **Is a hash enough to tell one game's Undo from another's?** It's taken to be, since that keeps an Undo small. It guards against a caller's mistake, and someone who sets out to build two starts with one hash can.

## Rules that must always hold
1. Each player's pieces on the board, in hand and captured add up to the starting number.
2. Carried pieces keep their order as they are dropped.
3. Undoing a move restores every tower exactly, and the rest of the game too.
4. Every legal move is listed, none is listed twice, and no other move can be made.
5. No tower is over the height limit, and the bitboards show who really tops each tower.
6. A forced win holds against every defense, and none within the depth asked for is missed.
7. Listing, making and undoing moves, and searching for a win, never allocate.
8. A game is over just when a goal has been reached or the player to move has no move.

## Other rules
- A spread can uncover the opponent's road or push out the mover's own pieces, and so lose. If one move reaches the goal for both players, the mover wins. In a position that's set up that way, the player who isn't to move wins.
- A road's squares touch along an edge, and its sides are those of the board's rectangle, even if a side is all holes. On a board that's one square across, a road has to run its length.
- No move reaches a goal of captures if overflow is returned, though a position can be set up with it reached.
- Spreads are different moves if they differ in their start, direction or drops, even where overflow leaves the same position.
- The order of the moves is fixed, so a seeded game always plays out alike. Placements come first, by square. Spreads follow by square, then up, right, down and left, then by distance, and then by drop mask.
- Of several quickest wins, `forced_win` gives the one whose move is listed first. In `winning_line`, each player makes the first listed of their best moves.
- A forced win has an even number of plies if all of the defender's last moves lose at once. A game that's over has no forced win.
- `game_is_over` is the reason only once a goal has been reached. A player who has lost by having no move is told what's wrong with the move that they tried.
- An Undo also fits a copy of its game, or a game with the same start and moves.
