// A sweep doesn't count parts, so it may go out along a cable, turn around in a coupler, and come
// back along the same cable when there's only one. Or it may use one cable for each signal. The
// search then sweeps again under guesses, which keep it from doing that.
import ./lanes { Lane, lane_of }
import ./route { Route }
import ./stock { Inlet, Stock }

// What a sweep is to assume about whether the picture goes in by one lane of an end.
pub data Guess { shelf: Size, way_in: Size, lane: Lane, enters: Bool }

// Returns each way in which the route goes into a part from this shelf.
pub fn entries(stock: Stock, route: Route, shelf: Size) -> List<Guess> {
  var found = List<Guess>()
  for at, step in route.steps {
    if step.shelf == shelf and step.way_in is some(way_in) {
      lane = lane_of(stock.ends_of(shelf)[way_in], route.steps[at - 1].signal)
      found.push(Guess { shelf, way_in, lane, enters: true })
    }
  }

  found
}

// A shortest chain never goes in by the same lane twice, so entering one end rules out its rivals.
// Without that, each cable that leads nowhere would double the number of guesses. It also takes one
// of its shelf's parts.
pub fn may_enter(stock: Stock, inlet: Inlet, lane: Lane, guesses: [Guess]) -> Bool {
  var unclaimed = stock.left[inlet.shelf]
  for guess in guesses {
    if (guess.shelf, guess.way_in, guess.lane) == (inlet.shelf, inlet.way_in, lane) {
      if not guess.enters { return false }
    } else if guess.enters {
      if guess.lane == lane { return false }
      if guess.shelf == inlet.shelf { unclaimed -= 1 }
    }
  }

  unclaimed > 0
}
