// What the page suggests doing next, and what it foresees for a figure that's about to be placed.
import ./rules/figure { Figure, Placement }
import ./rules/motif { Motif }
import ./rules/neighbors { Effect, effect_between, mood_of }
import ./rules/patterns { Pattern }
import ./rules/peacock { RoomLost, room_lost }
import ./rules/room { first_room }
import ./rules/shop { copies, has_finished }
import ./words

// The way from a bare cloth to the peacock.
table Lesson | pattern: Pattern | text: Str {
  wool       | :sheep           | "Start with a sheep, for wool. Pick it from the pattern book, then choose its place on the cloth."
  blue       | :cornflower      | "A figure comes alive at its last stitch. Queue a cornflower next, for blue dye."
  floss      | :wheel           | "The basket won't last. A spinning wheel turns wool and dye into new floss."
  yellow     | :marigold        | "A marigold gives yellow dye, and yellow with blue makes green."
  red        | :poppy           | "A poppy gives red dye, which a hen will need for her comb."
  pennies    | :hen             | "Hens earn the pennies for everything else. Once your first five figures are finished, stitch one."
  black      | :oak             | "Add sheep for more floss and hens for more pennies, then save for an oak. Its dye makes black."
  berries    | :bramble         | "A bramble's berries make pink and violet. Keep a large space bare, for the peacock."
  fox        | :fox             | "The fox earns more than six hens do, but keep it well away from them."
  silk       | :moth            | "A silk moth is the only way to teal and gold."
  peacock    | :peacock         | "One great work remains. Save for the peacock."
}

pub data Advice { text: Text, pattern: Pattern? = none }

pub fn advice_for(figures: [Figure]) -> Advice {
  if has_finished(figures, :peacock) {
    return Advice {
      text: "The peacock is finished. Fill what's left with lettering and borders, or save your sampler as it is.",
    }
  }

  if copies(figures, :peacock) > 0 {
    return Advice {
      text: "The peacock is under way. Its teal takes silk and blue dye, and its gold takes silk and yellow dye.",
    }
  }

  plots = figures.map(figure => figure.plot())
  for lesson in Lesson.all {
    if copies(figures, lesson.pattern) == 0
        and first_room(plots, :pattern(lesson.pattern)) is not none {
      return Advice { text: lesson.text, pattern: lesson.pattern }
    }
  }

  Advice {
    text: "There's no room for the peacock on this cloth. Fill it with lettering and borders, and save your sampler.",
  }
}

pub data Forecast { text: Text, is_bad: Bool }

// What would come of a figure here, once it and its neighbors were finished. The worst is first.
pub fn forecasts(figures: [Figure], placement: Placement) -> List<Forecast> {
  var found = List<Forecast>()
  if room_lost(figures, placement) is some(lost) {
    found.push(Forecast { text: warning(lost), is_bad: true })
  }

  hens = figures.count(other => effect_between(placement, other.placement) == :frightens)
  if hens > 0 {
    found.push(Forecast { text: "Frightens {neighbor_count(hens)}.", is_bad: true })
  }

  before: List<Figure> = figures.map(figure => once_finished(figure.placement))
  after = before + [once_finished(placement)]
  reached = before.filter(other => effect_between(placement, other.placement) == :helps)
  quickened = reached.count(other => mood_of(other, after) != mood_of(other, before))
  if quickened > 0 {
    found.push(Forecast { text: "Helps {neighbor_count(quickened)}.", is_bad: false })
  } else if not reached.is_empty() {
    found.push(Forecast { text: "No neighbor would work any faster.", is_bad: true })
  }

  if source_of(figures, placement, :frightens) is some(source) {
    found.push(Forecast { text: "Frightened by {words.noun_with_article(source)}.", is_bad: true })
  } else if source_of(figures, placement, :helps) is some(source) {
    found.push(Forecast { text: "Helped by {words.noun_with_article(source)}.", is_bad: false })
  }

  found
}

table warning(lost: RoomLost) -> Str {
  :for_peacock   => "This leaves no room for the peacock."
  :for_suppliers => "This leaves no room for both the peacock and the figures that it needs."
}

fn neighbor_count(count: Int) -> Text { count.with_noun("neighbor", "neighbors") }

fn once_finished(placement: Placement) -> Figure {
  Figure { placement, paid: 0, stitched: placement.chart().crosses.size }
}

fn source_of(figures: [Figure], placement: Placement, effect: Effect) -> Motif? {
  source = try figures.first_where(other => effect_between(other.placement, placement) == effect)
  source.placement.motif
}
