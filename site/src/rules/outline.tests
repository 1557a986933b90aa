import ./post { Letter }

type Rank = Int where 1 <= it <= 8
type Level = Int where 2 <= it <= 6

fn heading(rank: Int) -> Block {
  Block { kind: :heading(rank), letters: [Letter { char: 'a' }] }
}

fn levels_of(ranks: [Int]) -> List<Int> { levels(ranks.map(heading)) }

expect levels_of([]) == []
expect levels_of([5, 5]) == [2, 2]
expect levels_of([2, 5, 5, 2, 5]) == [2, 3, 3, 2, 3]
expect levels_of([5, 1, 6, 3, 6]) == [2, 2, 3, 3, 4]
expect levels_of([1, 2, 3, 4, 5, 6, 7]) == [2, 3, 4, 5, 6, 6, 6]

test "an emptied heading doesn't hold a level open" {
  expect levels([heading(2), Block { kind: :heading(3) }, heading(4)]) == [2, 2, 3]
}

test "a listener has heard every level above a heading's before reaching it" (ranks: List<Rank>) {
  found = levels(ranks.map(rank => heading(rank)))
  for i, level in found {
    for higher in 2..level { expect found[..i].has(higher) }
  }
}

test "a heading is given the level that was chosen, unless that would skip one" (
  above: List<Rank>,
  below: List<Rank>,
  level: Level,
) {
  var blocks = above.map(rank => heading(rank)) + [Block {}] + below.map(rank => heading(rank))
  expected = min(level, levels(blocks)[above.size] + 1)
  chosen = rank_for(blocks, above.size, level)
  blocks[above.size] = heading(chosen)
  expect levels(blocks)[above.size] == expected
  expect level_for(blocks[..above.size], chosen) == expected
}
