// An engine for two-player games of splitting and spreading stacks.

pub module

import ./engine/board
import ./engine/game
import ./engine/move
import ./engine/rules
import ./engine/tower
import ./engine/verdict
import ./engine/work

pub type Rules = rules.Rules
pub type CarryLimit = rules.CarryLimit
pub type HeightLimit = rules.HeightLimit
pub type Overflow = rules.Overflow
pub type Goal = rules.Goal
pub type CaptureTarget = rules.CaptureTarget

pub type Game = game.Game
pub type IllegalMove = game.IllegalMove
pub type ForcedWin = game.ForcedWin
pub type Moves = game.Moves
pub type Undo = game.Undo
pub type SetupError = game.SetupError
pub type Judgment = game.Judgment
pub type Limit = work.Limit
pub type Solution = game.Solution
pub type TooManyPositions = game.TooManyPositions
pub type NotCovered = game.NotCovered

pub type Answer = verdict.Answer
pub type MoveVerdict = verdict.MoveVerdict
pub type Plies = verdict.Plies
pub type Verdict = verdict.Verdict

pub type Height = tower.Height
pub type Player = tower.Player
pub type Tower = tower.Tower

pub type Move = move.Move

pub type Board = board.Board
pub type BoardError = board.BoardError
pub type Direction = board.Direction
pub type Side = board.Side
pub type Square = board.Square
pub type Squares = board.Squares

// Columns and rows are counted from 0, at the bottom left.
pub fn square_at(column: Int, row: Int) -> Square {
  require 0 <= column < 8, 0 <= row < 8

  board.square_at(column, row)
}

// Reads a name from "a1" to "h8".
pub fn parse_square(name: Str) -> Square? { board.parse_square(name) }

pub fn square_name(square: Square) -> Text { board.square_name(square) }
