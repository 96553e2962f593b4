import json
import ./alphabet { LetterSize }
import ./border { Border, Design, Direction }
import ./figure { Figure, Placement }
import ./game { Game }
import ./lettering { Lettering }
import ./motif { Motif }
import ./ornament { Ornament }
import ./pantry { Pantry }
import ./patterns { Pattern }
import ./sampler { Sampler }
import ./threads { Color, Good }

// A planned figure has no cross yet, and a finished one has them all. Neither was paid for.
pub fn planned(pattern: Pattern, left: Int, top: Int) -> Figure {
  unstitched(:pattern(pattern), left, top)
}

pub fn planned_ornament(ornament: Ornament, left: Int, top: Int) -> Figure {
  unstitched(:ornament(ornament), left, top)
}

pub fn finished(pattern: Pattern, left: Int, top: Int) -> Figure {
  with_every_cross(planned(pattern, left, top))
}

pub fn finished_ornament(ornament: Ornament, left: Int, top: Int) -> Figure {
  with_every_cross(planned_ornament(ornament, left, top))
}

fn unstitched(motif: Motif, left: Int, top: Int) -> Figure {
  Figure { placement: Placement { motif, left, top }, paid: 0 }
}

fn with_every_cross(figure: Figure) -> Figure {
  Figure { ..figure, stitched: figure.chart().crosses.size }
}

pub fn lettered(line: Str, size: LetterSize, color: Color) -> Ornament {
  Ornament(:lettering(Lettering { line, size }), color)
}

pub fn bordered(design: Design, length: Int, direction: Direction, color: Color) -> Ornament {
  Ornament(:border(Border { design, length, direction }), color)
}

// A sampler with these figures, stitched as far as they say, and with just this floss left over.
// It's read in as a saved one would be, so it has to keep the sampler's claims.
pub fn sampler_of(figures: List<Figure>, floss: [(Color, Int)] = []) -> Sampler {
  spools = Map.of(floss, pair => pair)
  supplied = Map.of(
    Color.all,
    color => (color, (spools.get(color) else 0) + figures.sum(figure => figure.used(color))),
  )
  saved = json.fill(`{"figures": ?, "spools": ?, "supplied": ?}`, figures, spools, supplied)
  json.try_decode<Sampler>(saved) else panic("these figures break the sampler's rules")
}

// A game with an empty purse. `goods` has an item for each good that's in the basket.
pub fn game_of(figures: List<Figure>, floss: [(Color, Int)] = [], goods: [Good] = []) -> Game {
  shelves: Map<Good, Size> = Map.of(goods, good => (good, goods.count(other => other == good)))
  saved = json.fill(
    `{"sampler": ?, "pantry": ?, "ticks": 0}`,
    sampler_of(figures, floss: floss),
    Pantry { pennies: 0, shelves },
  )
  json.try_decode<Game>(saved) else panic("this game can't be read")
}

// The peacock and the moth that it needs still fit on this cloth, but only just.
pub const cloth_a: List<Figure> = [
  finished(:sheep, 31, 25), finished(:sheep, 68, 3), finished(:cornflower, 75, 14),
  finished(:wheel, 5, 40), finished(:marigold, 46, 43), finished(:poppy, 55, 27),
  finished(:hen, 35, 6), finished(:hen, 54, 7), finished(:oak, 12, 8), finished(:bramble, 11, 26),
]
