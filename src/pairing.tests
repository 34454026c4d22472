import graph
import random
import ./plane

fn vote_for(outline: Int, building: Int) -> Vote {
  Vote { outline, building, offset: plane.origin }
}

test "as many are paired off as by the library's matching" (seed: u64) {
  var rng = random.new(seed)
  size = 1 + rng.below(20)
  votes = List.filled_by(rng.below(80), _ => vote_for(rng.below(size), rng.below(size)))
  counted = votes.filter(_ => rng.below(3) > 0)

  pairs = most_pairs(votes, vote => counted.has(vote))
  expect pairs.all(pair => counted.has(pair))
  expect Set.of(pairs.map(it => it.outline)).size == pairs.size
  expect Set.of(pairs.map(it => it.building)).size == pairs.size

  network = graph.Network.undirected(2 * size, counted.map(it => (it.outline, size + it.building)))
    else panic("each edge joins two of the nodes")
  expect 2 * pairs.size == network.maximum_matching().count(partner => partner is not none)
}

test "a whole batch moves along to make room for its last outline" {
  votes = List.filled_by(2 * 999, i => vote_for(i / 2, i / 2 + i % 2))
  expect most_pairs(votes + [vote_for(999, 0)]).size == 1_000
}

test "a crowd of look-alikes is paired off without measuring every pair" {
  votes = List.filled_by(100 * 100, i => vote_for(i / 100, i % 100))
  var measured = 0
  pairs = most_pairs(votes, _ => {
    measured += 1
    true
  })

  expect pairs.size == 100 and measured == 100
}
