// The pattern book: what each figure costs, what it looks like, and what it does once it's alive.
import json { Json }
import ./chart { Chart }
import ./drawings
import ./threads { Good }

// A figure's job. `spin` turns goods into floss, and `keep_company` makes nothing.
pub type Job = grow(Good) | earn(pennies: Int) | spin | keep_company

// `seconds` is how long the job takes.
pub table Pattern | label: Str       | price: Int | job: Job           | seconds: Int | drawing: Str {
  sheep           | "Sheep"          | 10         | :grow(:wool)       | 4            | drawings.sheep
  cornflower      | "Cornflower"     | 6          | :grow(:blue_dye)   | 6            | drawings.cornflower
  wheel           | "Spinning wheel" | 14         | :spin              | 2            | drawings.wheel
  marigold        | "Marigold"       | 6          | :grow(:yellow_dye) | 6            | drawings.marigold
  poppy           | "Poppy"          | 8          | :grow(:red_dye)    | 6            | drawings.poppy
  hen             | "Hen"            | 16         | :earn(3)           | 4            | drawings.hen
  heart           | "Heart"          | 20         | :keep_company      | 1            | drawings.heart
  beehive         | "Beehive"        | 30         | :earn(2)           | 6            | drawings.beehive
  bluebird        | "Bluebird"       | 40         | :keep_company      | 1            | drawings.bluebird
  oak             | "Oak"            | 50         | :grow(:oak_dye)    | 6            | drawings.oak
  bramble         | "Bramble"        | 60         | :grow(:berry_dye)  | 6            | drawings.bramble
  sheepdog        | "Sheepdog"       | 80         | :keep_company      | 1            | drawings.sheepdog
  moth            | "Silk moth"      | 150        | :grow(:silk)       | 5            | drawings.moth
  cottage         | "Cottage"        | 200        | :keep_company      | 1            | drawings.cottage
  fox             | "Fox"            | 250        | :earn(20)          | 4            | drawings.fox
  peacock         | "Peacock"        | 900        | :earn(50)          | 4            | drawings.peacock
}

Pattern is Json

const charts: List<Chart> = Pattern.all.map(pattern => Chart.parse(pattern.drawing))

pub fn Pattern.chart(self) -> read Chart { charts[Int(self)] }

// A new basket has the thread for one of each of these.
pub const starters: List<Pattern> = [:sheep, :cornflower, :wheel, :marigold, :poppy]
