// The whole game, which moves on a tick at a time.
import json { Json }
import ./figure { Figure, Placement }
import ./ledger
import ./neighbors { are_near, mood_of }
import ./pantry { Pantry, shelf_size }
import ./sampler { Sampler, is_moved, keeps_finished, keeps_needle }
import ./shop { is_on_sale, price_of }
import ./spinning { color_to_spin, skein }
import ./threads { Color, Good }

pub const ticks_a_second = 20
pub const first_pennies = 60

// The needle's speeds are in crosses a second.
const needle_speed = 6
pub const bluebird_speed = 2

pub type Game {
  pub readonly sampler: Sampler,
  pub readonly pantry: Pantry,
  pub readonly ticks: Size,
}
  claim every method { keeps_finished(old @sampler, @sampler) }
  claim every method except [tick, move] { keeps_needle(old @sampler, @sampler) }
  // Only a tick makes anything. Otherwise pennies and floss just move into figures, or back.
  claim every pub method except [tick] { ledger.has_same_wealth(old self, self) }

pub Game is Json

pub type Product = good(Good) | pennies(Int) | floss(Color)

pub data Harvest { figure: Figure, product: Product }

// What happened in one tick. `stitched` is the figure that gained a cross, as it is now.
pub data News { harvests: List<Harvest>, stitched: Figure? }

pub fn Game.new(take sampler: Sampler = Sampler(), pennies: Size = first_pennies) -> Game {
  Game { sampler, pantry: Pantry { pennies }, ticks: 0 }
}

pub type Refusal = not_on_sale | too_dear | no_room

pub fn Game.refusal(self, placement: Placement) -> Refusal? {
  claim (result is none)
    == (is_on_sale(@sampler.figures, placement.motif)
      and price_of(@sampler.figures, placement.motif) <= @pantry.pennies
      and placement.plot().is_on_cloth()
      and every figure in @sampler.figures { not figure.plot().overlaps(placement.plot()) })

  if not is_on_sale(@sampler.figures, placement.motif) { return :not_on_sale }
  if @pantry.pennies < price_of(@sampler.figures, placement.motif) { return :too_dear }
  if not @sampler.has_room(placement) { return :no_room }
  none
}

// Pays for a pattern or an ornament and queues it, or does neither and says why.
pub fn Game.buy(edit self, placement: Placement) -> Refusal? {
  spec price = price_of(old @sampler.figures, placement.motif)
  claim result == old @refusal(placement)
  claim if result is none {
    @pantry.pennies == old @pantry.pennies - price
      and @sampler.figures == old @sampler.figures + [Figure { placement, paid: price }]
  } else {
    identical(self, old self)
  }

  claim @pantry.shelves == old @pantry.shelves and @ticks == old @ticks
  claim every color: Color { @sampler.floss(color) == old @sampler.floss(color) }

  if @refusal(placement) is some(refusal) { return refusal }
  paid = price_of(@sampler.figures, placement.motif)
  if @sampler.place(placement, paid) { @pantry.pennies -= paid }
  none
}

// A move is free, so neither the shop nor the purse can refuse it.
pub fn Game.move_refusal(self, from: Placement, to: Placement) -> Refusal? {
  if @sampler.can_move(from, to) { none } else { :no_room }
}

// Moves a queued figure, or leaves it where it is and says why.
pub fn Game.move(edit self, from: Placement, to: Placement) -> Refusal? {
  spec figures = old @sampler.figures
  claim result == old @move_refusal(from, to)
  claim (result is none)
    == ((any figure in figures { figure.placement == from and not figure.is_finished() })
      and to.motif == from.motif
      and to.plot().is_on_cloth()
      and every other in figures {
        other.placement == from or not other.plot().overlaps(to.plot())
      })

  claim if result is none {
    is_moved(old @sampler, @sampler, from, to)
  } else {
    identical(self, old self)
  }

  claim @sampler.needle == old @sampler.needle
  claim identical(@pantry, old @pantry) and @ticks == old @ticks

  if @sampler.move(from, to) { none } else { @move_refusal(from, to) }
}

// Takes an unfinished figure off the cloth, and gives back its floss and what was paid for it.
pub fn Game.unpick(edit self, placement: Placement) -> Figure? {
  spec figures = old @sampler.figures
  claim (result is not none)
    == (any figure in figures { figure.placement == placement and not figure.is_finished() })
  claim if result is some(figure) {
    figure.placement == placement and is_removed(figure, figures, @sampler.figures)
  } else {
    identical(self, old self)
  }

  claim @pantry.pennies == old @pantry.pennies + (result?.paid else 0)
  claim every color: Color {
    @sampler.floss(color) == old @sampler.floss(color) + (result?.used(color) else 0)
  }

  claim @pantry.shelves == old @pantry.shelves and @ticks == old @ticks

  at = try @sampler.figures.find_where(figure => figure.placement == placement)
  figure = try @sampler.unpick(at)
  @pantry.pennies += figure.paid
  figure
}

// One figure has gone, and the rest are as they were, in the same order.
spec fn is_removed(figure: Figure, before: [Figure], after: [Figure]) -> Bool {
  any at in 0..before.size {
    before[at] == figure and after == before[..at] + before[at + 1..]
  }
}

pub fn Game.tick(edit self) -> News {
  spec figures = old @sampler.figures

  // A figure produces only if it was finished before this tick, and then just what its job is.
  claim every harvest in result.harvests {
    figures.has(harvest.figure) and harvest.figure.is_finished() and ledger.fits_job(harvest)
  }

  // An ornament produces nothing.
  claim every harvest in result.harvests { harvest.figure.placement.motif is :pattern(_) }

  // A hen near a finished fox produces nothing.
  claim every harvest in result.harvests {
    every fox in figures {
      if harvest.figure.pattern() == :hen and fox.pattern() == :fox and fox.is_finished() {
        not are_near(fox.plot(), harvest.figure.plot())
      }
    }
  }

  claim ledger.follow_turns(result.harvests, figures, @ticks)

  // Every penny, good and length that comes or goes is in the news.
  claim ledger.pantry_follows(old @pantry, @pantry, result.harvests)
  claim every color: Color {
    @sampler.floss(color) + ledger.lengths_stitched(result.stitched, color)
      == ledger.floss_with(old @sampler, result.harvests, color)
  }

  claim if result.harvests.is_empty() {
    @pantry == old @pantry
      and every color: Color { @sampler.floss(color) <= old @sampler.floss(color) }
  }

  // The cloth gains one cross at most, on the figure that the needle's rule gives.
  claim if result.stitched is some(figure) {
    @sampler.needle is some(at)
      and ledger.is_next(old @sampler, result.harvests, at)
      and figure == Figure { ..figures[at], stitched: figures[at].stitched + 1 }
      and @sampler.figures == figures[..at] + [figure] + figures[at + 1..]
  } else {
    @sampler.figures == figures
  }

  // The needle leaves its figure at a turn with nothing to stitch, and never between turns.
  claim if result.stitched is none {
    if @is_needle_due() { @sampler.needle is none } else { keeps_needle(old @sampler, @sampler) }
  }

  // It never lets a turn go by while there's a figure that it can continue.
  claim if result.stitched is none and @is_needle_due() {
    every at in 0..figures.size { not @sampler.can_continue(at) }
  }

  claim @ticks == old @ticks + 1

  @ticks += 1
  harvests = @gather()
  at = if @is_needle_due() { @sampler.stitch() } else { none }
  News { harvests, stitched: at.map(position => @sampler.figures[position]) }
}

pub fn Game.crosses_a_second(self) -> Int {
  claim result == min(
    20,
    6
      + 2 * @sampler.figures.count(
        figure => figure.pattern() == :bluebird and figure.is_finished()
      ),
  )

  birds = @sampler.figures.count(figure => figure.pattern() == :bluebird and figure.is_finished())
  min(needle_speed + birds * bluebird_speed, ticks_a_second)
}

// This spreads a second's crosses as evenly as it can over that second's ticks.
fn Game.is_needle_due(self) -> Bool {
  // It's due just when the time that has passed, at this speed, comes to one more whole cross.
  claim if @ticks > 0 {
    result == (@ticks * @crosses_a_second() / 20 > (@ticks - 1) * @crosses_a_second() / 20)
  }

  speed = @crosses_a_second()
  @ticks % ticks_a_second * speed % ticks_a_second < speed
}

// Has each figure whose turn has come do its job.
fn Game.gather(edit self) -> List<Harvest> {
  spec figures = old @sampler.figures
  claim @sampler.figures == figures and @sampler.needle == old @sampler.needle
  claim @ticks == old @ticks
  claim every harvest in result {
    figures.has(harvest.figure) and harvest.figure.is_finished() and ledger.fits_job(harvest)
  }

  claim ledger.follow_turns(result, figures, @ticks)
  claim ledger.pantry_follows(old @pantry, @pantry, result)
  claim every color: Color {
    @sampler.floss(color) == ledger.floss_with(old @sampler, result, color)
  }

  claim if result.is_empty() { identical(self, old self) }

  var harvests = List<Harvest>()
  for at, figure in copy @sampler.figures {
    invariant ledger.has_no_figure_twice(harvests)
    invariant every harvest in harvests {
      every later in at..figures.size { harvest.figure != figures[later] }
    }

    invariant every earlier in 0..at {
      if ledger.must_produce(figures[earlier], figures, @ticks) {
        any harvest in harvests { harvest.figure == figures[earlier] }
      }
    }

    if @work(figure) is some(product) { harvests.push(Harvest { figure, product }) }
  }

  harvests
}

fn Game.work(edit self, figure: Figure) -> Product? {
  claim @sampler.figures == old @sampler.figures and @sampler.needle == old @sampler.needle
  claim @ticks == old @ticks
  claim if mood_of(figure, @sampler.figures) is :unfinished | :lifeless | :frightened {
    result is none
  }

  claim if result is some(product) {
    is_due(figure, @sampler.figures, @ticks) and ledger.fits_job(Harvest { figure, product })
  } else {
    identical(self, old self) and not ledger.must_produce(figure, @sampler.figures, @ticks)
  }

  // A good is sold only if there's no room for it.
  claim if figure.job() is some(:grow(good)) and result is not none {
    (result == :good(good)) == (old @pantry.count(good) < shelf_size)
  }

  // A wheel lets its turn go by only if there's nothing for it to spin.
  claim if figure.job() == :spin and is_due(figure, @sampler.figures, @ticks) {
    match color_to_spin(old @sampler, old @pantry) {
      some(color) => result == :floss(color)
      none => result is none
    }
  }

  claim @pantry.pennies == old @pantry.pennies + ledger.pennies_in(result)
  claim every good: Good {
    @pantry.count(good) == old @pantry.count(good) + ledger.goods_in(result, good)
  }

  claim every color: Color {
    @sampler.floss(color) == old @sampler.floss(color) + ledger.lengths_in(result, color)
  }

  if not is_due(figure, @sampler.figures, @ticks) { return none }
  match try figure.job() {
    :grow(good) => if @pantry.shelve(good) { :good(good) } else { @earn(1) }
    :earn(pennies) => @earn(pennies)
    :spin => @spin()
    :keep_company => none
  }
}

// Whether it's this figure's turn to work.
pub fn is_due(figure: Figure, figures: [Figure], ticks: Size) -> Bool {
  claim if result { mood_of(figure, figures) is :steady | :lively }

  pattern = figure.pattern() else return false
  ticks_a_job = pattern.seconds * ticks_a_second

  // Each figure keeps its own time, so that a flock doesn't all give wool at once.
  clock = ticks + figure.placement.left * 7 + figure.placement.top * 13
  if clock % (ticks_a_job / 2) != 0 { return false }
  match mood_of(figure, figures) {
    :unfinished | :lifeless | :frightened => false
    :steady => clock % ticks_a_job == 0
    :lively => true
  }
}

// While its mood lasts, a working figure has one turn in any stretch as long as its job, and no
// more.
pub proof fn turns_are_regular(figure: Figure, figures: [Figure], from: Size) {
  require mood_of(figure, figures) is :steady | :lively
  require from < 1 << 50  // That's over a million years of play.

  spec job =
    (figure.pattern()?.seconds else 0) * (if mood_of(figure, figures) == :lively { 10 } else { 20 })
  claim any tick in from..from + job { is_due(figure, figures, tick) }
  claim if is_due(figure, figures, from) {
    every tick in from + 1..from + job { not is_due(figure, figures, tick) }
  }

  // This is the turn that comes first.
  spec clock = from + figure.placement.left * 7 + figure.placement.top * 13
  prove is_due(figure, figures, from + (job - clock % job) % job)
}

fn Game.earn(edit self, pennies: Int) -> Product {
  @pantry.pennies += pennies
  :pennies(pennies)
}

fn Game.spin(edit self) -> Product? {
  color = try color_to_spin(@sampler, @pantry)
  @pantry.use_goods_for(color)
  @sampler.add_floss(color, skein)
  :floss(color)
}
