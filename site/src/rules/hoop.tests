import ./helpers { finished, game_of, planned }
import ./patterns { Pattern }
import ./shop { has_finished }

const hen = finished(:hen, 0, 0)
const heart = finished(:heart, 20, 0)

fn hoop_of(cloth: Str, figures: List<Figure>) -> Hoop {
  Hoop(Save { game: game_of(figures), cloth })
}

test "a tab follows one that has gone further, but not one that's behind or has gone another way" {
  var hoop = hoop_of("first", [hen, planned(:sheep, 40, 0)])
  expect not hoop.follow(hoop_of("first", [planned(:hen, 0, 0)]).to_save(""))
  expect not hoop.follow(hoop_of("first", [heart]).to_save(""))
  expect hoop.follow(hoop_of("first", [hen, heart]).to_save(""))
  expect hoop.game.sampler.figures == [hen, heart]
}

test "a tab that has missed several new cloths follows, if its own was one of those given up" {
  var other = hoop_of("first", [hen])
  other.start_again("second")
  other.start_again("third")
  var same = hoop_of("first", [hen]), unrelated = hoop_of("elsewhere", [hen])
  expect same.follow(other.to_save("")) and same.game == Game()
  expect not unrelated.follow(other.to_save("")) and unrelated.game.sampler.figures == [hen]
}

test "a save from before cloths had names is read, and can be given up" {
  save = json.decode<Save>(json.fill(`{"game": ?, "tab": "old"}`, game_of([hen])))
  var one = Hoop(save), other = Hoop(save)
  expect one.game.sampler.figures == [hen]
  expect not one.follow(hoop_of("fresh", []).to_save(""))
  other.start_again("second")
  expect one.follow(other.to_save(""))
}

const sample: [u8] = embed "sample_save.json"

// A save is checked against the drawings as it's read, so recoloring one cross would make every
// player's sampler with that figure unreadable.
test "a saved game with every pattern in it can still be read" {
  figures = json.decode<Save>(sample).game.sampler.figures
  expect Pattern.all.all(pattern => has_finished(figures, pattern))
}
