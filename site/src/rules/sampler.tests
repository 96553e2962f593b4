import ./patterns { Pattern }

fn bare_cloth() -> Sampler {
  Sampler { figures: [], needle: none, spools: Map(), supplied: Map() }
}

// The figures go side by side, in the order given.
fn side_by_side(patterns: [Pattern]) -> Sampler {
  var sampler = bare_cloth()
  for at, pattern in patterns {
    expect sampler.place(Placement { motif: :pattern(pattern), left: at * 15, top: 0 }, 0)
  }

  sampler
}

fn stitch_while_possible(edit sampler: Sampler) {
  while sampler.stitch() is not none {}
}

fn progress(sampler: Sampler) -> List<Size> { sampler.figures.map(figure => figure.stitched) }

test "a new basket has exactly the floss for the five starters" {
  var sampler = Sampler()
  for at, pattern in starters {
    expect sampler.place(Placement { motif: :pattern(pattern), left: at * 15, top: 0 }, 0)
  }

  stitch_while_possible(edit sampler)
  expect sampler.figures.all(figure => figure.is_finished())
  expect Color.all.all(color => sampler.floss(color) == 0)
}

test "a figure may touch another or the edge, but not cross either" {
  var sampler = side_by_side([:sheep])
  expect not sampler.place(Placement { motif: :pattern(:heart), left: 13, top: 9 }, 0)
  expect not sampler.place(Placement { motif: :pattern(:heart), left: 90, top: 54 }, 0)
  expect not sampler.place(Placement { motif: :pattern(:heart), left: 89, top: 55 }, 0)
  expect sampler.place(Placement { motif: :pattern(:heart), left: 14, top: 9 }, 0)
  expect sampler.place(Placement { motif: :pattern(:heart), left: 89, top: 54 }, 0)
}

test "when a color runs out, the needle moves to the earliest figure that it can continue" {
  // A sheep starts in cream, and both flowers start in brown.
  var sampler = side_by_side([:sheep, :marigold, :poppy])
  sampler.add_floss(:cream, 2)
  sampler.add_floss(:brown, 3)
  stitch_while_possible(edit sampler)
  expect progress(sampler) == [2, 3, 0]
}

test "the needle stays where it is when an earlier figure gets its color, and goes back later" {
  var sampler = side_by_side([:sheep, :marigold, :poppy])
  sampler.add_floss(:brown, 9)
  expect sampler.stitch() == 1
  sampler.add_floss(:cream, 1)

  // The marigold has five brown crosses, and then needs green.
  expect List.filled_by(7, _ => sampler.stitch()) == [1, 1, 1, 1, 0, 2, 2]
}

test "placing a pattern doesn't take the needle from its figure" {
  var sampler = side_by_side([:sheep, :marigold])
  sampler.add_floss(:brown, 9)
  expect sampler.stitch() == 1
  sampler.add_floss(:cream, 1)
  expect sampler.place(Placement { motif: :pattern(:poppy), left: 30, top: 0 }, 0)
  expect List.filled_by(9, _ => sampler.stitch()) == [1, 1, 1, 1, 0, 2, 2, 2, 2]
}

test "a spool that's emptied and refilled between two turns is no wait" {
  var sampler = side_by_side([:sheep, :marigold])
  sampler.add_floss(:brown, 1)
  expect sampler.stitch() == 1
  sampler.add_floss(:cream, 1)
  sampler.add_floss(:brown, 1)
  expect sampler.stitch() == 1
}

// The needle uses what it can of this floss, and then has a turn with nothing to stitch. A heart
// takes one cream cross, and then 26 red.
fn resting(patterns: [Pattern], cream: Size, red: Size = 0) -> Sampler {
  var sampler = side_by_side(patterns)
  sampler.add_floss(:cream, cream)
  sampler.add_floss(:red, red)
  stitch_while_possible(edit sampler)
  sampler
}

test "after a wait, new floss goes to the first of two hearts" {
  var sampler = resting([:heart, :heart], 2)
  expect progress(sampler) == [1, 1]
  sampler.add_floss(:red, 6)
  stitch_while_possible(edit sampler)
  expect progress(sampler) == [7, 1]
}

test "after a wait, three hearts are served in the order that they were bought" {
  var sampler = resting([:heart, :heart, :heart], 3)
  sampler.add_floss(:red, 30)
  stitch_while_possible(edit sampler)
  expect progress(sampler) == [27, 5, 1]
}

test "after a wait, the needle passes over an earlier figure that still lacks its color" {
  var sampler = resting([:poppy, :heart, :heart], 2)
  sampler.add_floss(:red, 6)
  stitch_while_possible(edit sampler)
  expect progress(sampler) == [0, 7, 1]
}

test "after a wait, an unpicked figure's floss goes to the earliest that can use it" {
  var sampler = resting([:heart, :heart, :heart], 3, red: 4)
  expect progress(sampler) == [5, 1, 1]
  expect sampler.unpick(0) is not none
  stitch_while_possible(edit sampler)
  expect progress(sampler) == [5, 1]
}

test "unpicking gives back the floss, and leaves the needle with its own figure" {
  var sampler = side_by_side([:sheep, :sheep, :poppy])
  sampler.add_floss(:cream, 5)
  stitch_while_possible(edit sampler)
  sampler.add_floss(:brown, 2)
  expect sampler.stitch() == 2
  expect sampler.unpick(0) is not none
  expect sampler.floss(:cream) == 5 and sampler.stitch() == 1
}

test "a finished figure can't be unpicked" {
  var sampler = side_by_side([:heart])
  sampler.add_floss(:cream, 1)
  sampler.add_floss(:red, 26)
  stitch_while_possible(edit sampler)
  expect sampler.unpick(0) is none and progress(sampler) == [27]
}
