fn counting(size: Size, from: Int = 0) -> List<u8> { List.filled_by(size, i => u8.wrap(from + i)) }

fn Pool.between(self, start: Place, end: Place) -> List<u8> {
  var out = List<u8>()
  @copy_to(start.chunk, start.offset, end.offset - start.offset, edit out)
  out
}

test "a chain takes the chunks that were predicted, and gives them all back" {
  size = each(0, 1, 63, 64, 65, 128, 255)
  var pool = Pool.new(4)
  start = pool.start_chain()
  var end = copy start
  pool.extend(edit end, counting(size))
  expect pool.between(start, end) == counting(size)
  expect pool.free == 4 - needed_for(size)

  pool.release(start.chunk, end.chunk, needed_for(size))
  expect pool.free == 4
}

type Side = left | right
type Step = push(u8) | extend(u8) | mark | forget_up_to_mark
data Queue { start: Place, mark: Place, end: Place, expected: List<u8> = [] }

test "two queues that share a pool keep their own bytes" (steps: List<(Side, Step)>) {
  var pool = Pool.new(9), queues = List<Queue>()
  for _ in Side.all {
    start = pool.start_chain()
    queues.push(Queue { start, mark: start, end: start })
  }

  for turn, (side, step) in steps {
    edit queue = queues[Int(side)]
    match step {
      :push(byte) => if queue.end.growth(1) <= pool.free {
        pool.push(edit queue.end, byte)
        queue.expected.push(byte)
      }
      :extend(size) => if queue.end.growth(size) <= pool.free {
        pool.extend(edit queue.end, counting(size, turn))
        queue.expected.extend(counting(size, turn))
      }
      :mark => queue.mark = queue.end
      :forget_up_to_mark => {
        pool.release_front(queue.start, queue.mark)
        queue.expected.remove_range(0, queue.mark.offset - queue.start.offset)
        queue.start = queue.mark
      }
    }

    expect queues.all(kept => pool.between(kept.start, kept.end) == kept.expected)
    expect pool.free + queues.sum(kept => kept.start.chunks_until(kept.end) + 1) == 9
  }
}
