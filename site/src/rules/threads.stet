// The colors of floss, and the goods that a wheel spins them from.
import json { Json }

pub table Color | letter: u8 | label: Str | shade: Literal {
  cream         | 'c'        | "Cream"    | "#fffaf0"
  brown         | 'b'        | "Brown"    | "#744a2b"
  blue          | 'u'        | "Blue"     | "#3563b8"
  green         | 'g'        | "Green"    | "#47803c"
  yellow        | 'y'        | "Yellow"   | "#f2b51d"
  red           | 'r'        | "Red"      | "#c42b30"
  russet        | 'o'        | "Russet"   | "#dc6620"
  black         | 'k'        | "Black"    | "#2b262c"
  pink          | 'p'        | "Pink"     | "#ec86a6"
  violet        | 'v'        | "Violet"   | "#74409e"
  teal          | 't'        | "Teal"     | "#12908f"
  gold          | 's'        | "Gold"     | "#d29b1e"
}

pub table Good | label: Str   | shade: Literal {
  wool         | "Wool"       | "#fffaf0"
  silk         | "Silk"       | "#f5dfa0"
  blue_dye     | "Blue dye"   | "#3563b8"
  yellow_dye   | "Yellow dye" | "#f2b51d"
  red_dye      | "Red dye"    | "#c42b30"
  oak_dye      | "Oak dye"    | "#2b262c"
  berry_dye    | "Berry dye"  | "#a83a7c"
}

Color is Json
Good is Json

// A wheel uses one of each of these goods for a skein of the color.
pub table recipe(color: Color) -> List<Good> {
  :cream or :brown => [:wool]
  :blue            => [:wool, :blue_dye]
  :green           => [:wool, :blue_dye, :yellow_dye]
  :yellow          => [:wool, :yellow_dye]
  :red             => [:wool, :red_dye]
  :russet          => [:wool, :red_dye, :yellow_dye]
  :black           => [:wool, :oak_dye]
  :pink            => [:wool, :berry_dye]
  :violet          => [:wool, :berry_dye, :blue_dye]
  :teal            => [:silk, :blue_dye]
  :gold            => [:silk, :yellow_dye]
}
