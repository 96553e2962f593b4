// How each figure moves once it's alive. Pivots are in squares from the corner of its chart.
import math { tau }
import ../rules/patterns { Pattern }

pub type Motion =
  // The whole figure leans from its foot.
  | sway
  // The moving part dips now and then, by this angle.
  | dip(angle: F64)
  | wag(angle: F64)
  | turn
  | swell(amount: F64)
  | flap
  | flutter
  | drift

// `period` is the seconds that one round of the motion takes.
pub data Habit { motion: Motion, period: F64, pivot: (F64, F64) = (0.0, 0.0) }

pub table habit_of(pattern: Pattern) -> Habit {
  :cornflower or :marigold or :poppy => Habit { motion: :sway, period: 3.2 }
  :oak or :bramble                   => Habit { motion: :sway, period: 5.0 }
  :sheep                             => Habit { motion: :dip(0.3), period: 4.0, pivot: (8.5, 4.5) }
  :hen                               => Habit { motion: :dip(0.6), period: 2.0, pivot: (6.5, 5.0) }
  :wheel                             => Habit { motion: :turn, period: 4.0, pivot: (4.5, 4.5) }
  :heart                             => Habit { motion: :swell(0.06), period: 1.3, pivot: (3.5, 3.0) }
  :beehive                           => Habit { motion: :drift, period: 1.8 }
  :bluebird                          => Habit { motion: :flap, period: 0.9, pivot: (4.0, 4.0) }
  :sheepdog                          => Habit { motion: :wag(0.25), period: 0.6, pivot: (2.5, 5.0) }
  :moth                              => Habit { motion: :flutter, period: 1.6, pivot: (7.5, 5.0) }
  :cottage                           => Habit { motion: :drift, period: 4.5 }
  :fox                               => Habit { motion: :wag(0.08), period: 2.6, pivot: (7.5, 10.5) }
  :peacock                           => Habit { motion: :swell(0.03), period: 3.6, pivot: (14.5, 17.0) }
}

// A moving part is stretched and turned about its pivot, and then shifted.
pub data Pose {
  angle: F64 = 0.0,
  stretch: (F64, F64) = (1.0, 1.0),
  shift: (F64, F64) = (0.0, 0.0),
  lean: F64 = 0.0,
}

pub fn Habit.pose(self, seconds: F64) -> Pose {
  phase = seconds / @period * tau
  wave = phase.sin()
  match @motion {
    :sway => Pose { lean: wave * 0.18 / @period }
    :dip(angle) => Pose { angle: angle * max(wave, 0.0) * max(wave, 0.0) }
    :wag(angle) => Pose { angle: angle * wave }
    :turn => Pose { angle: phase }
    :swell(amount) => Pose { stretch: (1.0 + amount * (wave - 1.0), 1.0 + amount * (wave - 1.0)) }
    :flap => Pose { stretch: (1.0, 0.65 + 0.35 * wave) }
    :flutter => Pose { stretch: (0.85 + 0.15 * wave, 1.0) }
    :drift => Pose { shift: (0.45 * wave, 0.25 * (2.0 * phase).sin()) }
  }
}
