// The goods that are waiting for a wheel, and the purse.
import json { Json }
import ./threads { Color, Good, recipe }

pub const shelf_size = 12

pub data Pantry { pennies: Size, shelves: Map<Good, Size> = Map() }

Pantry is Json

pub fn Pantry.count(self, good: Good) -> Size { @shelves.get(good) else 0 }

// Returns false if the good's shelf is full.
pub fn Pantry.shelve(edit self, good: Good) -> Bool {
  claim result == (old @count(good) < shelf_size)
  claim @pennies == old @pennies
  claim every other: Good {
    @count(other) == old @count(other) + (if result and other == good { 1 } else { 0 })
  }

  if @count(good) >= shelf_size { return false }
  @shelves[good] = @count(good) + 1
  true
}

pub fn Pantry.has_goods_for(self, color: Color) -> Bool {
  recipe(color).all(good => @count(good) > 0)
}

pub fn Pantry.use_goods_for(edit self, color: Color) {
  require @has_goods_for(color)
  claim @pennies == old @pennies
  claim every good: Good {
    @count(good) == old @count(good) - (if recipe(color).has(good) { 1 } else { 0 })
  }

  for good in recipe(color) { @shelves[good] = @count(good) - 1 }
}
