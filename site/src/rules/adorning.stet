// What an ornament comes to on the cloth, in the player's terms. Nothing here is ever run.
import ./border { Border }
import ./chart { Cross }
import ./figure { Figure, Placement }
import ./game { is_due }
import ./lettering { Lettering }
import ./motif { Motif }
import ./neighbors { mood_of }
import ./ornament { Ornament }
import ./patterns { Job, Pattern }
import ./plot { Square }
import ./shop { can_spin, copies, has_worker, is_on_sale, price_of }
import ./threads { Color }

// Square by square, finished lettering has each character of its line in turn from the left, with a
// bare column after it. It has no other cross, and no other color.
pub proof fn lettering_spells_its_line(
  figure: Figure,
  ornament: Ornament,
  lettering: Lettering,
  at: Size,
  column: Size,
  row: Size,
) {
  require figure.is_finished() and figure.placement.motif == :ornament(ornament)
  require ornament.shape == :lettering(lettering)
  require at < lettering.line.size
    and column <= lettering.size.width
    and row < lettering.size.height

  spec pitch = lettering.size.width + 1
  spec square = Square {
    column: figure.placement.left + at * pitch + column,
    row: figure.placement.top + row,
  }

  spec is_in_character =
    column < lettering.size.width and lettering.size.has_cross(lettering.line[at], column, row)
  claim is_in_character == any cross in figure.chart().crosses[..figure.stitched] {
    figure.placement.square_of(cross) == square
  }

  claim figure.plot().width == lettering.line.size * pitch - 1
  claim figure.plot().height == lettering.size.height
  claim every cross in figure.chart().crosses { cross.color == ornament.color }

  spec wanted = Cross { column: at * pitch + column, row, color: ornament.color }
  prove if is_in_character { figure.chart().crosses.has(wanted) }
  prove if is_in_character { figure.placement.square_of(wanted) == square }
}

// The needle never goes back to an earlier character.
pub proof fn lettering_is_worked_from_the_left(placement: Placement, earlier: Size, later: Size) {
  require placement.motif.as_ornament()?.shape is some(:lettering(_))
  require earlier < later < placement.chart().crosses.size

  spec crosses = placement.chart().crosses
  claim placement.square_of(crosses[earlier]).column <= placement.square_of(crosses[later]).column
}

pub proof fn border_is_a_band_worked_from_its_end(
  placement: Placement,
  border: Border,
  earlier: Size,
  later: Size,
) {
  require placement.motif.as_ornament()?.shape == :border(border)
  require earlier < later < placement.chart().crosses.size

  spec plot = placement.plot()
  spec first = placement.square_of(placement.chart().crosses[earlier])
  spec second = placement.square_of(placement.chart().crosses[later])
  claim if border.direction == :across {
    4 <= border.length <= 96
      and plot.width == border.length
      and plot.height == 3
      and first.column <= second.column
  } else {
    4 <= border.length <= 60
      and plot.width == 3
      and plot.height == border.length
      and first.row <= second.row
  }
}

// Wherever an ornament comes among the figures, the rest get on just as they would without it.
pub proof fn ornament_only_takes_up_room(without: [Figure], adorned: [Figure], at: Size) {
  require at < adorned.size and adorned[at].placement.motif is :ornament(_)
  require without == adorned[..at] + adorned[at + 1..]
  claim every ticks: Size { not is_due(adorned[at], adorned, ticks) }
  claim every figure in without { mood_of(figure, adorned) == mood_of(figure, without) }
  claim every motif: Motif { price_of(adorned, motif) == price_of(without, motif) }

  claim every motif: Motif { is_on_sale(adorned, motif) == is_on_sale(without, motif) }

  // What's locked goes by just these.
  prove every pattern: Pattern { copies(adorned, pattern) == copies(without, pattern) }
  prove every job: Job { has_worker(adorned, job) == has_worker(without, job) }
  prove every color: Color { can_spin(adorned, color) == can_spin(without, color) }
}
