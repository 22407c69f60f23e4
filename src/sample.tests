import ./fixtures { inventory_of }

fn sample_of(lines: [Str], journey: [Str] = []) -> List<Text> {
  Site(inventory_of(lines, journey)).sample.keys()
}

test "one page stands in for those that show no more than it does" {
  expect sample_of(["/a nav", "/b nav form", "/c nav form", "/d"]) == ["/b"]
}

test "each variant and each version needs a page" {
  expect sample_of(["/a nav", "/b nav.small", "/c nav@2", "/d nav"]) == ["/a", "/b", "/c"]
}

test "a journey's pages come first, in its order, and count toward the coverage" {
  lines = ["/all nav form map", "/cart nav", "/pay form", "/done", "/find map video"]
  expect sample_of(lines, journey: ["/pay", "/cart", "/done"])
    == ["/pay", "/cart", "/done", "/find"]
}

test "the fullest page is dropped if the others that are needed cover it" {
  expect sample_of(["/full a b c d", "/left a b e", "/right c d f"]) == ["/left", "/right"]
}

type Word = a | b | c | d | e | f
data Drawn { shows: Set<Word>, is_on_journey: Bool }

test "a sample covers the site, and has no page to spare" (first: Drawn, rest: List<Drawn>) {
  drawn = [first] + rest
  lines = List.filled_by(drawn.size, i => "/{i} {drawn[i].shows.map(word => word.name).join(" ")}")
  indexes = List.filled_by(drawn.size, i => i)
  stops = indexes.filter(i => drawn[i].is_on_journey).map(i => "/{i}")
  sample = sample_of(lines.map(line => line[..]), stops.first_items(100).map(path => path[..]))

  chosen = indexes.filter(i => sample.has("/{i}"))
  expect chosen.size == sample.size and stops.first_items(100).all(path => sample.has(path))
  expect drawn.all(page => page.shows.all(word => chosen.any(i => drawn[i].shows.has(word))))
  for i in chosen {
    is_needed = drawn[i].shows.any(word => chosen.all(j => j == i or not drawn[j].shows.has(word)))
    expect is_needed or drawn[i].is_on_journey
  }
}
