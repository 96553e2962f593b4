import ./helpers {
  bordered, finished, finished_ornament, game_of, lettered, planned, planned_ornament,
}
import ./ornament { Ornament, Shape }
import ./patterns { Pattern }
import ./shop { has_finished }
import ./threads { Color }

const hen = finished(:hen, 0, 0)
const heart = finished(:heart, 20, 0)

fn hoop_of(cloth: Str, figures: List<Figure>) -> Hoop {
  Hoop(Save { game: game_of(figures), cloth })
}

test "a tab follows one that has gone further, but not one that's behind or has gone another way" {
  var hoop = hoop_of("first", [hen, planned(:sheep, 40, 0)])
  expect not hoop.follow(hoop_of("first", [planned(:hen, 0, 0)]).work)
  expect not hoop.follow(hoop_of("first", [heart]).work)
  expect hoop.follow(hoop_of("first", [hen, heart]).work)
  expect hoop.work.game.sampler.figures == [hen, heart]
}

test "a tab that has missed several new cloths follows, if its own was one of those given up" {
  var other = hoop_of("first", [hen])
  other.start_again("second")
  other.start_again("third")
  var same = hoop_of("first", [hen]), unrelated = hoop_of("elsewhere", [hen])
  expect same.follow(other.work) and same.work.game == Game()
  expect not unrelated.follow(other.work) and unrelated.work.game.sampler.figures == [hen]
}

// A cloth with a finished heart for each bit that's set.
fn hearts(bits: Int) -> List<Figure> {
  [0, 1, 2].filter(at => (bits >> at) & 1 == 1).map(at => finished(:heart, at * 10, 0))
}

test "after a yes, another tab on that cloth follows just if it has no figure but those given up" {
  (given_up, others) = (hearts(each(0..8)), hearts(each(0..8)))
  var hoop = hoop_of("first", given_up)
  if each("new cloth", "keep this one") == "new cloth" {
    hoop.start_again("second")
  } else {
    hoop = hoop_of("first", [hen])
    hoop.keep_instead_of(hoop_of("first", given_up).work, "second")
  }

  var other = hoop_of("first", others)
  expect other.follow(hoop.work) == others.all(figure => given_up.has(figure))
}

test "a save from before cloths had names is read, and can be given up" {
  save = json.decode<Save>(json.fill(`{"game": ?, "tab": "old"}`, game_of([hen])))
  var one = Hoop(save), other = Hoop(save)
  expect one.work.game.sampler.figures == [hen]
  expect not one.follow(hoop_of("fresh", []).work)
  other.start_again("second")
  expect one.follow(other.work)
}

test "a cloth that an older save gave up by name stays given up" {
  old_save = json.fill(`{"game": ?, "cloth": "second", "given_up": ["first"]}`, game_of([]))
  var hoop = Hoop(json.decode<Save>(old_save)), other = hoop_of("first", [hen])
  hoop.start_again("third")
  expect other.follow(hoop.work)
}

const sample: [u8] = embed "sample_save.json"

// A save is checked against the drawings as it's read, so recoloring one cross would make every
// player's sampler with that figure unreadable.
test "a saved game with every pattern in it can still be read" {
  figures = json.decode<Save>(sample).game.sampler.figures
  expect Pattern.all.all(pattern => has_finished(figures, pattern))
}

test "any ornament is the same after a save, down to each of its crosses" (
  shape: Shape,
  color: Color,
) {
  figure = finished_ornament(Ornament(shape, color), 0, 0)
  expect json.decode<Figure>(json.encode(figure)) == figure
}

test "a save is refused if an ornament overlaps, is mirrored, or couldn't have been chosen" {
  saved = json.encode(Save {
    game: game_of([
      hen,
      planned_ornament(lettered("THE", :large, :red), 10, 0),
      planned_ornament(bordered(:zigzag, 4, :down, :red), 93, 0),
    ]),
  })

  expect json.try_decode<Save>(saved) is not none
  for (from, to) in [
    (`"left":10`, `"left":9`),
    (`"left":93`, `"left":94`),
    (`"left":10,"top":0,"is_mirrored":false`, `"left":10,"top":0,"is_mirrored":true`),
    (`"left":10`, `"pattern":"heart","left":10`),
    (`"pattern":"hen",`, ""),
    ("THE", ""),
    ("THE", " "),
    ("THE", "THE "),
    ("THE", "the"),
    ("THE", "THÉ"),
    ("THE", "ABCDEFGHIJKLMNOPQ"),
    (`"length":4`, `"length":3`),
    (`"length":4`, `"length":61`),
    (`"length":4`, `"length":9223372036854775807`),
  ] {
    expect json.try_decode<Save>(saved.replace(from, to)) is none
  }
}

test "a tab doesn't follow a save whose finished lettering says something else" {
  var hoop = hoop_of("first", [finished_ornament(lettered("THE", :small, :red), 0, 0)])
  for other in [lettered("TEH", :small, :red), lettered("THE", :small, :blue)] {
    expect not hoop.follow(hoop_of("first", [finished_ornament(other, 0, 0)]).work)
  }
}

test "ornaments are read from a save that's written out by hand" {
  saved = [
    `[{"placement":{"ornament":{"shape":{"lettering":{"line":"THE","size":"small"}},"color":"red"},`,
    `"left":45,"top":20},"paid":0,"stitched":29},`,
    `{"placement":{"ornament":{"shape":{"border":{"design":"vine","length":9,"direction":"down"}},`,
    `"color":"gold"},"left":0,"top":5},"paid":0}]`,
  ].join("")
  expect json.decode<List<Figure>>(saved) == [
    finished_ornament(lettered("THE", :small, :red), 45, 20),
    planned_ornament(bordered(:vine, 9, :down, :gold), 0, 5),
  ]
}
