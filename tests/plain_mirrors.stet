// Mirror images, found by flipping a diagram's words. That shares no idea with the package's way.
import towers { Game }

type Grid = List<List<Text>>

// Returns the position and each of its mirror images, some of which may be alike.
pub fn plain_images(game: Game) -> List<Game> {
  grid: Grid = game.diagram().lines().map(line => line.words().map(cell => Text(cell)))
  var grids: List<Grid> = [grid, grid.map(row => row.reversed())]
  grids.append(grids.map(each => each.reversed()))
  if game.rules.board.columns == game.rules.board.rows { grids.append(grids.map(transposed)) }

  captured = [u32(game.captured(:white)), u32(game.captured(:black))]
  grids.filter(each => holes_of(each) == holes_of(grid)).map(each => {
    diagram = each.map(row => row.join(" ")).join("\n")
    Game.set_up(game.rules, diagram, game.turn, captured) catch e { panic("{e}") }
  })
}

// Returns a text that just this position and its mirror images have, under its rules.
pub fn shared_name(game: Game) -> Text {
  diagram = plain_images(game).map(image => image.diagram()).min() else panic("it's its own image")
  "{diagram} {game.turn} {game.captured(:white)} {game.captured(:black)}"
}

fn transposed(grid: Grid) -> Grid {
  List.filled_by(grid.size, column => grid.map(row => row[column]))
}

fn holes_of(grid: Grid) -> List<Bool> { grid.flat_map(row => row.map(cell => cell == "#")) }
