import ./samples { healthy, inconclusive, letters, lossy }

fn grouped(paths: [Path]) -> List<Text> { group_links(paths).map(group => letters(group.links)) }

expect grouped([]).is_empty()
expect grouped([lossy("abc")]) == ["abc"]
expect grouped([lossy("abc"), healthy("cad")]) == ["ac", "b", "d"]
expect grouped([inconclusive("bd"), lossy("abc")]) == ["abc"]

test "a link that a route crosses twice is still grouped with one that it crosses once" {
  expect group_links([lossy("aba")]) == [Group { links: ["a", "b"], paths: [0] }]
}
