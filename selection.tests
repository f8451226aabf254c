// Returns the positions that a selection stands for in an array of ten items.
fn among_ten(selection: Selection) -> List<Int> {
  positions = resolve(selection, 10)
  List.filled_by(positions.size(), index => Int(positions.at(index)))
}

test "a range leaves out its end" { expect among_ten(Selection.range(7, 10)) == [7, 8, 9] }

test "every nth item runs to the end of the array, unless it's given an end" {
  expect among_ten(Selection.every_nth(3)) == [0, 3, 6, 9]
  expect among_ten(Selection.every_nth(3, start: 2)) == [2, 5, 8]
  expect among_ten(Selection.every_nth(3, start: 2, end: 8)) == [2, 5]
}

test "blocks are cut short by their end, or else by the array's" {
  expect among_ten(Selection.blocks(3, 4)) == [0, 1, 2, 4, 5, 6, 8, 9]
  expect among_ten(Selection.blocks(3, 4, start: 1, end: 7)) == [1, 2, 3, 5, 6]
  expect among_ten(Selection.blocks(2, 4, end: 12)) == [0, 1, 4, 5, 8, 9]
  expect among_ten(Selection.blocks(2, 4, start: 12)) == []
  expect among_ten(Selection.blocks(2, 4, start: -3, end: -3)) == []
}

test "blocks are checked for their step, then their width, and then as every nth is" {
  expect among_ten(Selection.blocks(2, 0)) fails :bad_step(0)
  expect among_ten(Selection.blocks(0, 3)) fails :bad_width(0)
  expect among_ten(Selection.blocks(4, 3)) fails :bad_width(4)
  expect among_ten(Selection.blocks(4, 3, start: 5, end: 4)) fails :bad_width(4)
  expect among_ten(Selection.blocks(4, 3, start: 5, end: 5)) fails :bad_width(4)
  expect among_ten(Selection.blocks(3, 3, start: -5, end: -6)) fails :ends_before_start
  expect among_ten(Selection.blocks(2, 4, start: -1)) fails :out_of_bounds(-1)
  expect among_ten(Selection.blocks(3, 4, end: 12)) fails :out_of_bounds(10)
  expect among_ten(Selection.blocks(2, 4, end: 13)) fails :out_of_bounds(12)
}

test "a tile may use as much of a short last row as there is" {
  expect among_ten(Selection.tile(4, rows: (1, 3), columns: (0, 2))) == [4, 5, 8, 9]
  expect among_ten(Selection.tile(4, (1, 3), (0, 3))) fails :row_out_of_bounds(2)
  expect among_ten(Selection.tile(40, (0, 1), (8, 10))) == [8, 9]
}

test "a tile is checked for its row length, its ends, being empty, its columns and its rows" {
  expect among_ten(Selection.tile(0, (1, 0), (0, 0))) fails :bad_row_length(0)
  expect among_ten(Selection.tile(4, (1, 0), (2, 2))) fails :ends_before_start
  expect among_ten(Selection.tile(4, (1, 1), (9, 8))) fails :ends_before_start
  expect among_ten(Selection.tile(4, (-7, -7), (-1, 9))) == []
  expect among_ten(Selection.tile(4, (-7, 70), (9, 9))) == []
  expect among_ten(Selection.tile(4, (-7, 70), (-2, 9))) fails :column_out_of_bounds(-2)
  expect among_ten(Selection.tile(4, (-7, 70), (6, 9))) fails :column_out_of_bounds(6)
  expect among_ten(Selection.tile(4, (-7, 70), (0, 4))) fails :row_out_of_bounds(-7)
  expect among_ten(Selection.tile(4, (7, 70), (0, 4))) fails :row_out_of_bounds(7)
}

test "a list keeps its order" {
  expect among_ten(Selection.positions([9, 0, 4])) == [9, 0, 4]
}

test "a selection of nothing is allowed, wherever it is" {
  expect among_ten(Selection.range(4, 4)) == []
  expect among_ten(Selection.range(-3, -3)) == []
  expect among_ten(Selection.every_nth(16, start: 12)) == []
  expect among_ten(Selection.positions([])) == []
}

test "an end may be past the array if no selected position is" {
  expect among_ten(Selection.every_nth(4, end: 12)) == [0, 4, 8]
  expect among_ten(Selection.every_nth(4, end: 13)) fails :out_of_bounds(12)
}

test "a refusal names the first position that doesn't exist" {
  expect among_ten(Selection.range(8, 15)) fails :out_of_bounds(10)
  expect among_ten(Selection.range(11, 15)) fails :out_of_bounds(11)
  expect among_ten(Selection.every_nth(2, start: -2)) fails :out_of_bounds(-2)
  expect among_ten(Selection.positions([3, 10, -1])) fails :out_of_bounds(10)
}

test "a malformed selection is refused" {
  expect among_ten(Selection.positions([3, 5, 3])) fails :repeated(3)
  expect among_ten(Selection.every_nth(0)) fails :bad_step(0)
  expect among_ten(Selection.every_nth(-1, start: 9)) fails :bad_step(-1)
  expect among_ten(Selection.range(5, 4)) fails :ends_before_start
}

test "extreme numbers don't overflow" {
  (least, most) = (Int.min_value(), Int.max_value())
  expect among_ten(Selection.every_nth(most, start: 3, end: most)) == [3]
  expect among_ten(Selection.every_nth(most - 1, end: most)) fails :out_of_bounds(most - 1)
  expect among_ten(Selection.range(least, most)) fails :out_of_bounds(least)
  expect among_ten(Selection.blocks(most, most, start: 8)) == [8, 9]
  expect among_ten(Selection.blocks(2, most, start: 3, end: most)) == [3, 4]
  expect among_ten(Selection.blocks(2, most - 1, end: most)) fails :out_of_bounds(most - 1)
  expect among_ten(Selection.blocks(most, most, least, most)) fails :out_of_bounds(least)
  expect among_ten(Selection.tile(most, (0, 1), (8, 10))) == [8, 9]
  expect among_ten(Selection.tile(most, (0, most), (0, 1))) fails :row_out_of_bounds(1)
  expect among_ten(Selection.tile(most, (least, most), (0, most))) fails :row_out_of_bounds(least)
  expect among_ten(Selection.tile(1, (0, 1), (least, most))) fails :column_out_of_bounds(least)
}

test "each refusal explains itself" {
  expect "{Refusal.already_out(9)}" == "position 9 is already out in another piece"
  expect "{Refusal.out_of_bounds(10)}" == "position 10 is out of bounds"
  expect "{Refusal.repeated(3)}" == "position 3 is listed more than once"
  expect "{Refusal.bad_step(0)}" == "a step has to be at least 1, and this one is 0"
  expect "{Refusal.ends_before_start}" == "the selection ends before it starts"
  expect "{Refusal.bad_width(4)}" == "a width has to be from 1 to the step, and this one is 4"
  expect "{Refusal.bad_row_length(0)}" == "a row length has to be at least 1, and this one is 0"
  expect "{Refusal.column_out_of_bounds(5)}" == "column 5 is out of bounds"
  expect "{Refusal.row_out_of_bounds(3)}" == "row 3 has a position that's out of bounds"
}
