import json
import ./helpers {
  bordered, cloth_a, finished, finished_ornament, game_of, lettered, planned, planned_ornament,
  sampler_of,
}
import ./motif { Motif }
import ./plot { Square }
import ./room { first_room }

fn after(seconds: Int, take game: Game) -> Game {
  for _ in 0..seconds * ticks_a_second { _ = game.tick() }
  game
}

test "the needle makes six crosses a second, and two more for each finished bluebird" {
  sheep = planned(:sheep, 0, 0)
  birds: List<Figure> = [
    finished(:bluebird, 20, 0), finished(:bluebird, 40, 0), planned(:bluebird, 60, 0),
  ]
  expect after(3, game_of([sheep], floss: [(:cream, 62)])).sampler.figures[0].stitched == 18
  expect after(3, game_of([sheep] + birds, floss: [(:cream, 62)])).sampler.figures[0].stitched == 30
}

test "every number of bluebirds gives its speed in every second" {
  for count, speed in [6, 8, 10, 12, 14, 16, 18, 20, 20] {
    birds = List.filled_by(count, at => finished(:bluebird, at * 12, 20))
    var game = game_of([planned(:sheep, 0, 0)] + birds, floss: [(:cream, 62)])
    for second in 1..=3 {
      game = after(1, game)
      expect game.sampler.figures[0].stitched == second * speed
    }
  }
}

test "a sheep that lacks one stitch gives nothing, and gives wool once it has it" {
  almost = Figure { ..planned(:sheep, 0, 0), stitched: 87 }
  expect after(60, game_of([almost])).pantry == Pantry { pennies: 0 }
  expect after(12, game_of([almost], floss: [(:brown, 1)])).pantry.count(:wool) == 3
}

test "a wheel turns one wool and one blue dye into six lengths of blue" {
  var game = game_of([finished(:wheel, 0, 0)], floss: [(:cream, 24), (:brown, 24)])
  game.pantry.shelves = Map.of([Good.wool, :blue_dye], good => (good, 1))
  game = after(10, game)
  expect game.sampler.floss(:blue) == 6
  expect game.pantry.count(:wool) == 0 and game.pantry.count(:blue_dye) == 0
}

test "what doesn't fit on its shelf is sold for a penny" {
  game = after(60, game_of([finished(:sheep, 0, 0)]))
  expect game.pantry.count(:wool) == 12 and game.pantry.pennies == 3
}

test "a hen earns twice as much beside a heart, and nothing beside a fox" {
  hen = finished(:hen, 0, 0)
  expect after(8, game_of([hen])).pantry.pennies == 6
  expect after(8, game_of([hen, finished(:heart, 12, 0)])).pantry.pennies == 12

  // The fox earns 40 of its own.
  expect after(8, game_of([hen, finished(:fox, 14, 0)])).pantry.pennies == 40
  expect after(8, game_of([hen, finished(:fox, 15, 0)])).pantry.pennies == 46
}

test "when many figures produce in one tick, the unfinished and the frightened add nothing" {
  // All of these have their turns at the same tick.
  workers = [finished(:hen, 0, 0), finished(:sheep, 80, 0), finished(:fox, 20, 20)]
  idlers = [finished(:hen, 40, 40), planned(:hen, 2, 42), planned(:sheep, 70, 30)]
  var game = game_of(workers[..] + idlers)
  busy = List.filled_by(80, _ => game.tick().harvests).filter(harvests => not harvests.is_empty())
  expect busy.map(harvests => harvests.map(harvest => harvest.figure)) == [workers[..]]
  expect game.pantry.pennies == 23
  expect Good.all.map(good => game.pantry.count(good)) == [1, 0, 0, 0, 0, 0, 0]
  expect Color.all.all(color => game.sampler.floss(color) == 0)
}

test "a pattern is refused if it isn't on sale, costs too much or has no room" {
  var game = Game(pennies: 16)
  expect game.buy(Placement { motif: :pattern(:fox), left: 0, top: 0 }) == :not_on_sale
  expect game.buy(Placement { motif: :pattern(:sheep), left: 0, top: 0 }) is none
  expect game.buy(Placement { motif: :pattern(:poppy), left: 20, top: 0 }) == :too_dear
  expect game.buy(Placement { motif: :pattern(:marigold), left: 13, top: 0 }) == :no_room
  expect game.buy(Placement { motif: :pattern(:marigold), left: 14, top: 0 }) is none
  expect game.pantry.pennies == 0
}

test "unpicking gives back what was paid, and only once" {
  var game = Game(sampler: sampler_of([finished(:sheep, 0, 0), finished(:wheel, 20, 0)]))
  second = Placement { motif: :pattern(:sheep), left: 0, top: 20 }
  expect game.buy(second) is none and game.buy(Placement { ..second, top: 40 }) is none
  expect game.pantry.pennies == 60 - 15 - 20
  expect game.unpick(second) is not none and game.unpick(second) is none
  expect game.pantry.pennies == 60 - 20
}

test "unpicking gives back each color that was used, and leaves the goods and the other figures" {
  (first, last) = (finished(:heart, 0, 0), Figure { ..planned(:sheep, 40, 0), stitched: 3 })
  poppy = Figure { ..planned(:poppy, 20, 0), paid: 8, stitched: 21 }
  var game = game_of([first, poppy, last], floss: [(:red, 1)], goods: [:wool, :wool, :silk])
  expect game.unpick(poppy.placement) == poppy
  expect game.sampler.figures == [first, last] and game.pantry.pennies == 8
  expect Color.all.map(color => game.sampler.floss(color)) == [0, 4, 0, 15, 0, 3, 0, 0, 0, 0, 0, 0]
  expect Good.all.map(good => game.pantry.count(good)) == [2, 1, 0, 0, 0, 0, 0]
}

test "no number of bluebirds takes the needle past twenty crosses a second" {
  birds = List.filled_by(8, at => finished(:bluebird, at * 12, 20))
  game = game_of([planned(:sheep, 0, 0)] + birds, floss: [(:cream, 62)])
  expect game.crosses_a_second() == 20 and after(2, game).sampler.figures[0].stitched == 40
}

test "a game that was saved waiting, with the needle on a later figure, opens and leaves it" {
  saved = [
    `{"sampler":{"figures":[`,
    `{"placement":{"pattern":"heart","left":0,"top":0,"is_mirrored":false},"paid":0,"stitched":1},`,
    `{"placement":{"pattern":"heart","left":9,"top":0,"is_mirrored":false},"paid":0,"stitched":1}`,
    `],"needle":1,"spools":[["cream",0],["blue",5]],"supplied":[["cream",2],["blue",5]]},`,
    `"pantry":{"pennies":7,"shelves":[]},"ticks":40}`,
  ].join("")
  var game = after(1, json.decode<Game>(saved))
  expect game.sampler.floss(:blue) == 5 and game.pantry.pennies == 7
  game.sampler.add_floss(:red, 6)
  expect after(2, game).sampler.figures.map(figure => figure.stitched) == [7, 1]
}

test "the needle leaves lettering that runs out of floss, and unpicking it gives everything back" {
  the = Figure { ..planned_ornament(lettered("THE", :large, :blue), 0, 0), paid: 94 }
  var game = game_of([the, planned(:heart, 30, 0)], floss: [(:blue, 20), (:cream, 1), (:red, 26)])
  var served = List<Int>()
  for _ in 0..20 * ticks_a_second {
    if game.tick().stitched is some(figure) { served.push(figure.placement.left) }
  }

  expect served == List.filled(20, 0) + List.filled(27, 30)
  expect game.unpick(the.placement) == Figure { ..the, stitched: 20 }
  expect game.pantry.pennies == 94 and game.sampler.floss(:blue) == 20
  expect game.sampler.figures == [finished(:heart, 30, 0)]
}

test "the wheels spin an ornament's floss, and once it's finished it can't be unpicked" {
  border = finished_ornament(bordered(:zigzag, 60, :down, :green), 93, 0)
  var game = Game(sampler: sampler_of(cloth_a), pennies: 120)
  expect game.buy(Placement { ..border.placement, left: 12 }) == :no_room
  expect game.buy(Placement { ..border.placement, top: 1 }) == :no_room
  expect game.buy(border.placement) is none and game.pantry.pennies == 0
  game = after(90, game)
  expect game.sampler.figures.last() == Figure { ..border, paid: 120 }
  expect game.unpick(border.placement) is none
}

test "finished ornaments make no difference to ten minutes of pennies, goods and floss" {
  ornaments = [
    finished_ornament(lettered("THE", :small, :red), 45, 20),
    finished_ornament(bordered(:zigzag, 96, :across, :green), 0, 57),
  ]
  plain = after(600, game_of(cloth_a, floss: [(:red, 5)]))
  adorned = after(600, game_of(cloth_a + ornaments, floss: [(:red, 5)]))
  expect adorned.pantry == plain.pantry and plain.pantry.pennies > 900
  expect Color.all.all(color => adorned.sampler.floss(color) == plain.sampler.floss(color))
}

test "a figure is moved for free, even onto its own old place, with its crosses, price and turn" {
  the = Figure { ..planned_ornament(lettered("THE", :large, :red), 0, 0), paid: 94, stitched: 11 }
  heart = planned(:heart, 45, 18)
  moved = Figure { ..the, placement: Placement { ..the.placement, left: 1 } }
  var game = game_of(cloth_a + [the, heart], floss: [(:red, 5)], goods: [:wool])
  expect game.move(the.placement, moved.placement) is none
  expect game == game_of(cloth_a + [moved, heart], floss: [(:red, 5)], goods: [:wool])
  expect game.unpick(the.placement) is none and game.unpick(moved.placement) == moved
  expect game.pantry.pennies == 94 and game.sampler.floss(:red) == 16
}

test "a move is refused onto another figure or off the cloth, and only a queued figure has one" {
  (the, heart) = (planned_ornament(lettered("THE", :large, :red), 1, 0), planned(:heart, 45, 18))
  before = game_of(cloth_a + [the, heart])
  for (from, to) in [
    (the.placement, Placement { ..the.placement, left: 12, top: 8 }),
    (the.placement, Placement { ..the.placement, left: 40, top: 18 }),
    (heart.placement, planned(:heart, 90, 54).placement),
    (heart.placement, planned(:heart, 89, 55).placement),
    (heart.placement, planned(:poppy, 89, 40).placement),
    (planned(:heart, 46, 18).placement, planned(:heart, 89, 54).placement),
    (finished(:hen, 35, 6).placement, finished(:hen, 36, 6).placement),
  ] {
    var game = copy before
    expect game.move(from, to) == :no_room and game == before
  }
}

test "the needle stays with a figure that's moved, although an earlier one has its color" {
  the = Figure { ..planned_ornament(lettered("THE", :large, :blue), 0, 0), stitched: 20 }
  var game = game_of([the, planned(:heart, 20, 0)], floss: [(:cream, 1), (:red, 26)])
  while game.sampler.figures[1].stitched < 5 { _ = game.tick() }
  game.sampler.add_floss(:blue, 27)
  expect game.move(planned(:heart, 20, 0).placement, planned(:heart, 40, 30).placement) is none
  served = List.filled_by(200, _ => game.tick()).filter_map(news => news.stitched?.placement.left)
  expect served == List.filled(22, 40) + List.filled(27, 0)
}

test "crosses that are made before a move go with it, and the needle makes the next one there" {
  the = planned_ornament(lettered("THE", :large, :red), 0, 0)
  moved = Placement { ..the.placement, left: 45, top: 18 }
  var game = after(2, game_of(cloth_a + [the], floss: [(:red, 100)]))
  expect game.sampler.figures.last() == Figure { ..the, stitched: 12 }
  expect game.move(the.placement, moved) is none
  expect List.filled_by(4, _ => game.tick()).filter_map(news => news.stitched)
    == [Figure { ..the, placement: moved, stitched: 13 }]
}

// A plain model of the needle's rule, which remembers who got the cross at the last turn.
type Model { figures: List<Figure>, floss: Map<Color, Int>, last_served: Placement? = none }

fn Model.can_continue(self, figure: Figure) -> Bool {
  figure.next_cross() is some(cross) and (@floss.get(cross.color) else 0) > 0
}

fn Model.take_turn(edit self) {
  able = @figures.filter(figure => @can_continue(figure)).map(figure => figure.placement)
  @last_served = able.first_where(placement => placement == @last_served) else able.first()
  for edit figure in @figures {
    if figure.placement == @last_served and figure.next_cross() is some(cross) {
      @floss.get_or_insert(cross.color, 0) -= 1
      figure.stitched += 1
    }
  }
}

// A move needs every square of its new place to be on the cloth, and in no other figure's place.
fn Model.move(edit self, at: Size, to: Placement) -> Bool {
  if @figures[at].is_finished() { return false }
  others = (@figures[..at] + @figures[at + 1..]).map(figure => figure.plot())
  for column in to.left..to.left + to.chart().width {
    for row in to.top..to.top + to.chart().height {
      if column >= 96 or row >= 60 or others.any(plot => plot.has(Square { column, row })) {
        return false
      }
    }
  }

  if @last_served == @figures[at].placement { @last_served = to }
  @figures[at].placement = to
  true
}

// Without a bluebird, the needle's turns are at these ticks of each second.
const turns = [0, 4, 7, 10, 14, 17]

type Few = Int where 1 <= it <= 4
type Step = Int where -20 <= it <= 20

type Event =
  | cream(Few)
  | red(Few)
  | heart
  | sheep
  | lettering
  | border
  | move(nth: Few, across: Step, down: Step, is_mirrored: Bool)
  | unpick(Few)
  | reload

test "whatever happens between its turns, the needle serves the figures that a model does" (
  steps: [(Event, u8); 30],
) {
  // The wheel gets wool and red dye, so floss also arrives in the middle of a tick.
  suppliers = [finished(:sheep, 20, 0), finished(:wheel, 41, 0), finished(:poppy, 0, 0)]
  figures = suppliers[..] + [planned(:heart, 0, 30), planned(:heart, 20, 30)]
  var game = Game(sampler: sampler_of(figures, floss: [(:cream, 2)]), pennies: 10000)
  var model = Model { figures, floss: Map.of([Color.cream], color => (color, 2)) }
  for (event, ticks) in steps {
    match event {
      :cream(lengths) | :red(lengths) => {
        color = if event is :red(_) { Color.red } else { Color.cream }
        game.sampler.add_floss(color, lengths)
        model.floss.get_or_insert(color, 0) += lengths
      }
      :heart | :sheep | :lettering | :border => {
        motif: Motif = match event {
          :heart => :pattern(:heart)
          :sheep => :pattern(:sheep)
          :lettering => :ornament(lettered("HI", :small, :red))
          else => :ornament(bordered(:zigzag, 5, :down, :cream))
        }

        taken = model.figures.map(figure => figure.plot())
        if first_room(taken, motif) is some(placement) {
          expect game.buy(placement) is none
          model.figures.push(Figure { placement, paid: 0 })
        }
      }
      :move(nth, across, down, is_mirrored) => {
        at = suppliers.size + nth - 1
        if model.figures.get(at)?.placement is some(from) {
          to = Placement {
            motif: from.motif,
            left: (from.left + across).floor_mod(96),
            top: (from.top + down).floor_mod(60),
            is_mirrored: is_mirrored and from.motif is :pattern(_),
          }

          expect (game.move(from, to) is none) == model.move(at, to)
          expect game.sampler.figures.map(figure => figure.placement)
            == model.figures.map(figure => figure.placement)
        }
      }
      :unpick(nth) => {
        at = suppliers.size + nth - 1
        if at < model.figures.size and not model.figures[at].is_finished() {
          figure = model.figures.remove(at)
          expect game.unpick(figure.placement) is not none
          for color in Color.all { model.floss.get_or_insert(color, 0) += figure.used(color) }
          if model.last_served == figure.placement { model.last_served = none }
        }
      }
      :reload => game = json.decode<Game>(json.encode(game))
    }

    for _ in 0..ticks % 24 {
      for harvest in game.tick().harvests {
        if harvest.product is :floss(color) { model.floss.get_or_insert(color, 0) += skein }
      }

      if turns.has(game.ticks % ticks_a_second) { model.take_turn() }
      expect game.sampler.figures.map(figure => figure.stitched)
        == model.figures.map(figure => figure.stitched)
    }
  }
}
