import ./samples { book_of, hosts }

test "a policy's redirects are counted each time that it's reached" {
  book = Frozen.of(book_of(["top: left base", "left: base {hosts(30)}", "base: {hosts(100)}"]))
  expect ["top", "left", "base"].map(name => count(book, name)) == [10, 5, 3]
}

test "the cap of 30 counts includes alone" {
  includes = List.filled_by(30, i => "p{i}")
  lines = ["top: {includes.join(" ")}"] + includes.map(name => "{name}: {hosts(100)}")
  book = book_of(lines.map(line => line[..]))
  expect book.include_count("top") == 30 and count(Frozen.of(book), "top") == 120
}
