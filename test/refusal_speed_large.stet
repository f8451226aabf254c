// Times refusals on arrays of millions of items, for clashes that are early and distant.
// refusal_speed.tests counts their steps, on smaller arrays.

import lending { LendingArray, Selection }
import tasks

fn fresh() -> LendingArray<Int> { LendingArray(List.filled(2_000_000, 0)) }

// The limit is on CPU time, so that a busy machine doesn't fail it.
fn within_a_second(name: Str, work: fn()) {
  started = Clock.monotonic()
  tasks.isolated(tasks.Limits { cpu: :total(1s) }, () => work())
  Console.print("{name}: {(Clock.monotonic() - started).ms()} ms")
}

// Looks for the first free range, going on from the position that each refusal names.
fn search(array: LendingArray<Int>, length: Int, refusals: Int, free_from: Int) {
  var start = 0, count = 0
  while array.refusal(Selection.range(start, start + length)) is some(reason) {
    :already_out(position) = reason else panic("{reason}")
    start = position + 1
    count += 1
  }

  if count != refusals or start != free_from { panic("{count} refusals led to {start}") }
}

fn ask_often(array: LendingArray<Int>, selection: Selection, times: Int, clash: Int) {
  for _ in 0..times {
    if array.refusal(selection) != :already_out(clash) { panic("the clash was missed") }
  }
}

// Asks for blocks whose runs drift by one, and so meet a loan's only after two thousand of them.
fn refuse_blocks() {
  var array = LendingArray(List.filled(10_000_000, 0))
  started = Clock.monotonic()
  _ = array.lend(Selection.blocks(1000, 4000))
  lent = Clock.monotonic()
  for _ in 0..1000 {
    _ = array.lend(Selection.blocks(1000, 4001, start: 1000)) catch :already_out(8_008_000) {
      continue
    }

    panic("the clash was missed")
  }

  (lending_took, refusing_took) = (lent - started, Clock.monotonic() - lent)
  Console.print("lending blocks: {lending_took}, and a thousand refusals: {refusing_took}")
  if refusing_took >= lending_took { panic("the refusals took longer than the loan") }
}

// Asks many times for a stride whose only clash is at its far end.
fn refuse_a_stride() {
  size = 10_000_000
  var array = LendingArray(List.filled(size, 0))
  _ = array.lend(Selection.positions([2, 0]))
  _ = array.lend(Selection.every_nth(2, start: 4))
  _ = array.lend(Selection.range(size - 1, size))
  within_a_second("a distant clash of strides", () => {
    ask_often(array, Selection.every_nth(2, start: 1), 1_000_000, clash: size - 1)
  })
}

fn main() {
  var listed = fresh()
  _ = listed.lend(Selection.positions(List.filled_by(300_000, n => 2 * n)))
  within_a_second("a search past a long list", () => search(listed, 300_000, 300_000, 599_999))

  var busy = fresh()
  for n in 0..100_000 { _ = busy.lend(Selection.range(2 * n, 2 * n + 1)) }
  within_a_second("a search past many loans", () => search(busy, 100_000, 100_000, 199_999))
  within_a_second("a stride and a tile among many loans", () => {
    ask_often(busy, Selection.every_nth(3, start: 1), 100_000, clash: 4)
    ask_often(busy, Selection.tile(1000, (1, 2000), (1, 999)), 100_000, clash: 1002)
  })

  _ = busy.lend(Selection.blocks(1, 2, start: 1))

  var quiet = fresh()
  _ = quiet.lend(Selection.positions([1_999_999, 0]))
  within_a_second("a distant clash", () => {
    ask_often(quiet, Selection.range(1, 2_000_000), 1_000_000, clash: 1_999_999)
  })

  refuse_a_stride()
  refuse_blocks()
}
