// The terms in which game.stet's claims account for what comes and goes. Nothing here is ever run.
import ./figure { Figure }
import ./game { Game, Harvest, Product, is_due }
import ./pantry { Pantry }
import ./sampler { Sampler }
import ./spinning { skein }
import ./threads { Color, Good, recipe }

pub spec fn has_same_wealth(before: Game, after: Game) -> Bool {
  after.pantry.pennies + after.sampler.figures.sum(figure => figure.paid)
      == before.pantry.pennies + before.sampler.figures.sum(figure => figure.paid)
    and after.pantry.shelves == before.pantry.shelves
    and every color: Color {
      all_floss(after.sampler, color) == all_floss(before.sampler, color)
    }
}

spec fn all_floss(sampler: Sampler, color: Color) -> Int {
  sampler.floss(color) + sampler.figures.sum(figure => figure.used(color))
}

// A grower's good fetches a penny if it's sold.
pub spec fn fits_job(harvest: Harvest) -> Bool {
  job = harvest.figure.job() else return false
  match job {
    :grow(good) => harvest.product == :good(good) or harvest.product == :pennies(1)
    :earn(pennies) => harvest.product == :pennies(pennies)
    :spin => harvest.product is :floss(_)
    :keep_company => false
  }
}

// A figure produces only at its turn, and once at most. Only a wheel may let its turn go by.
pub spec fn follow_turns(harvests: [Harvest], figures: [Figure], ticks: Size) -> Bool {
  (every harvest in harvests { is_due(harvest.figure, figures, ticks) })
    and has_no_figure_twice(harvests)
    and every figure in figures {
      if must_produce(figure, figures, ticks) {
        any harvest in harvests { harvest.figure == figure }
      }
    }
}

pub spec fn must_produce(figure: Figure, figures: [Figure], ticks: Size) -> Bool {
  is_due(figure, figures, ticks) and figure.job() is some(:grow(_) | :earn(_))
}

pub spec fn has_no_figure_twice(harvests: [Harvest]) -> Bool {
  every later in 0..harvests.size {
    every earlier in 0..later { harvests[earlier].figure != harvests[later].figure }
  }
}

// The purse gains what was earned. A shelf gains what was grown, and loses what was spun.
pub spec fn pantry_follows(before: Pantry, after: Pantry, harvests: [Harvest]) -> Bool {
  after.pennies == before.pennies + harvests.sum(harvest => pennies_in(harvest.product))
    and every good: Good {
      after.count(good)
        == before.count(good) + harvests.sum(harvest => goods_in(harvest.product, good))
    }
}

pub spec fn pennies_in(product: Product?) -> Int {
  if product is some(:pennies(pennies)) { pennies } else { 0 }
}

pub spec fn goods_in(product: Product?, good: Good) -> Int {
  match product {
    some(:good(grown)) if grown == good => 1
    some(:floss(color)) if recipe(color).has(good) => -1
    else => 0
  }
}

pub spec fn lengths_in(product: Product?, color: Color) -> Int {
  if product == some(:floss(color)) { skein } else { 0 }
}

// What's on a spool once the wheels have added these harvests to it.
pub spec fn floss_with(sampler: Sampler, harvests: [Harvest], color: Color) -> Int {
  sampler.floss(color) + harvests.sum(harvest => lengths_in(harvest.product, color))
}

// The lengths of a color that went into a figure's latest cross.
pub spec fn lengths_stitched(stitched: Figure?, color: Color) -> Int {
  figure = stitched else return 0
  if figure.chart().crosses.get(figure.stitched - 1)?.color == color { 1 } else { 0 }
}

// The needle's rule, counting the floss that has just been spun: it stays with its figure if it
// can, and otherwise goes to the earliest that it can continue.
pub spec fn is_next(sampler: Sampler, harvests: [Harvest], at: Size) -> Bool {
  has_floss_for(sampler, harvests, at)
    and if sampler.needle is some(needle) and has_floss_for(sampler, harvests, needle) {
      at == needle
    } else {
      every earlier in 0..at { not has_floss_for(sampler, harvests, earlier) }
    }
}

spec fn has_floss_for(sampler: Sampler, harvests: [Harvest], at: Size) -> Bool {
  cross = sampler.figures.get(at)?.next_cross() else return false
  floss_with(sampler, harvests, cross.color) > 0
}
