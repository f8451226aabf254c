// Where the cuts fall when a piece's indexes are laid out in rows and cut into tiles.

import ./blocks { Blocks }

must only panic explicitly

// Why a piece can't be cut. `short_row` has the number of items that the last row would have.
pub type CutRefusal = bad_row_length(Int) | bad_height(Int) | bad_width(Int) | short_row(Size)

CutRefusal is Shown {
  fn text(self) -> Text {
    match self {
      :bad_row_length(length) => "a row length has to be at least 1, and this one is {length}"
      :bad_height(height) => "a height has to be at least 1, and this one is {height}"
      :bad_width(width) => "a width has to be at least 1, and this one is {width}"
      :short_row(left) => "the piece isn't a whole number of rows, and has {left} left over"
    }
  }
}

// Tiles of one height and width, over `size` indexes. They're numbered from 0, left to right and
// then top to bottom.
pub data Grid { size: Size, row_length: Int, height: Int, width: Int }

// The rows and columns that one tile covers.
pub data Area { row: Size, column: Size, height: Size, width: Size }

// Returns why these tiles can't be cut, or none if they can.
pub fn Grid.refusal(self) -> CutRefusal? {
  claim (result is none) == @is_sound()
  claim if result is some(reason) { @has_flaw(reason) }

  if @row_length < 1 { return :bad_row_length(@row_length) }
  if @height < 1 { return :bad_height(@height) }
  if @width < 1 { return :bad_width(@width) }
  if @size % @row_length != 0 { return :short_row(@size % @row_length) }
  none
}

pub fn Grid.tile_count(self) -> Size {
  proved require @is_sound()
  claim result == @tiles_down() * @tiles_across()

  (@size / @row_length).ceil_div(@height) * @row_length.ceil_div(@width)
}

// Returns the area of the tile with this number, and the indexes in it.
pub fn Grid.tile(self, number: Size) -> (Area, Blocks) {
  proved require @is_sound() and number < @tiles_down() * @tiles_across()
  claim @is_laid_at(number, result.0)
  claim every index in 0..@size {
    result.0.covers(index, @row_length) == (@tile_of(index) == number)
  }

  claim result.1.size == result.0.height * result.0.width
  claim every index: Int {
    result.1.has(index) == (0 <= index < @size and @tile_of(index) == number)
  }

  across = @row_length.ceil_div(@width)
  (row, column) = (number / across * @height, number % across * @width)
  (height, width) = (min(@height, @size / @row_length - row), min(@width, @row_length - column))
  (Area { row, column, height, width }, Blocks.rectangle(@row_length, row, column, height, width))
}

// These definitions say what a cut means.

pub spec fn Grid.is_sound(self) -> Bool {
  @row_length >= 1 and @height >= 1 and @width >= 1 and @size % @row_length == 0
}

// Whether a reason is true, and no fault that's checked earlier applies.
pub spec fn Grid.has_flaw(self, reason: CutRefusal) -> Bool {
  match reason {
    :bad_row_length(given) => given == @row_length and given < 1
    :bad_height(given) => @row_length >= 1 and given == @height and given < 1
    :bad_width(given) => @row_length >= 1 and @height >= 1 and given == @width and given < 1
    :short_row(left) =>
      @row_length >= 1 and @height >= 1 and @width >= 1 and left == @size % @row_length and left > 0
  }
}

pub spec fn Grid.tiles_across(self) -> Int {
  require @is_sound()

  (@row_length + @width - 1) / @width
}

pub spec fn Grid.tiles_down(self) -> Int {
  require @is_sound()

  (@size / @row_length + @height - 1) / @height
}

// The number of the tile that an index falls in.
pub spec fn Grid.tile_of(self, index: Int) -> Int {
  require @is_sound()

  index / @row_length / @height * @tiles_across() + index % @row_length / @width
}

// Whether the tile with this number has this area. Those at the right and bottom edges are smaller.
pub spec fn Grid.is_laid_at(self, number: Int, area: Area) -> Bool {
  require @is_sound()

  area.row == number / @tiles_across() * @height
    and area.column == number % @tiles_across() * @width
    and area.height == min(@height, @size / @row_length - area.row)
    and area.width == min(@width, @row_length - area.column)
}

// Whether an area has the row and the column of an index.
pub spec fn Area.covers(self, index: Int, row_length: Int) -> Bool {
  require row_length >= 1

  @row <= index / row_length < @row + @height and @column <= index % row_length < @column + @width
}
