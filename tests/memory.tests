import lending { LendingArray, Piece, Selection }
import tasks

const size = 4096

// An Int takes 8 bytes, and its slot 16. The rest is for a list's positions, and room to work in.
const limits = tasks.Limits { memory: 128 * size }

test "chunks that are cut from the front of a piece don't each keep room for the rest" {
  tasks.isolated(limits, () => {
    var array = LendingArray(List.filled(size, 0))
    var rest = array.lend(Selection.range(0, size)), chunks = List<Piece<Int>>()
    while rest.size() > 0 {
      tail = rest.split_off(16)
      chunks.push(replace(edit rest, tail))
    }

    for chunk in take chunks {
      array.give_back(chunk) catch _ { never }
    }

    expect array.out_count == 0
  })
}
