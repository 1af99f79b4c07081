// Counting a search's work in steps, so that it can be stopped at the same point every time.

// The most steps or positions that a caller allows.
pub type Limit = Int where it >= 0

pub type OutOfSteps {}

// A search asks for its steps before it takes them. One that's refused stops where it is, with its
// moves still made, so it has to be working on a copy of the game.
pub port Work {
  spend(steps: Size) fails OutOfSteps
}

pub data Unlimited {}

pub Unlimited is Work {
  inline fn spend(self, _steps: Size) {}
}

// For a search that was given Unlimited, and so can't have run out.
pub fn has_no_limit() -> never { panic("a search with no limit ran out of steps") }

pub data Budget { left: Limit }

pub Budget is Work {
  inline fn spend(edit self, steps: Size) {
    claim fails == (steps > old @left)
    claim @left == old @left - (if succeeds { steps } else { 0 })

    if steps > @left { fail OutOfSteps {} }
    @left -= steps
  }
}
