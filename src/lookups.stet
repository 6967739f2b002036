// The DNS lookups that a receiver needs for a policy's records.
import ./books { Book }
import ./records

// Each include and each redirect costs one lookup, each time that the expansion reaches it.
pub spec fn needed(book: Book, name: Str) -> Int {
  decreases (book.include_count(name), book.rules(name).size + 1)

  redirects_of(book, name) + needed_by_first(book, name, book.rules(name).size)
}

pub spec fn redirects_of(book: Book, name: Str) -> Int {
  records.redirects(book.published_name(name), book.published_rules(name))
}

// What the includes among the policy's first `count` rules cost.
pub spec fn needed_by_first(book: Book, name: Str, count: Int) -> Int {
  decreases (book.include_count(name), count)

  rule = book.rules(name).get(count - 1) else return 0
  earlier = needed_by_first(book, name, count - 1)
  :include(included) = rule else return earlier
  proof books.included_needs_fewer(book, name, included)
  earlier + 1 + needed(book, included)
}

// Counting a policy's redirects means writing out its records. That's too slow to do for a whole
// book on every edit, so a counter does it when it's asked, and remembers the answer.
pub type Counter { pub readonly book: Frozen<Book>, known: Map<Text, Int> }
  claim every name: Text {
    if @known.get(name) is some(count) { count == redirects_of(@book, name) }
  }

pub fn Counter.new(take book: Frozen<Book>) -> Counter {
  claim identical(result.book, old book)

  Counter { book, known: Map() }
}

pub fn Counter.redirects(edit self, name: Str) -> Int {
  claim identical(@book, old @book) and result == redirects_of(@book, name)

  if @known.get(name) is some(count) { return count }
  count = records.redirects(@book.published_name(name), @book.published_rules(name))
  @known[name] = count
  count
}

// allow(may-not-terminate): a book has no loop, and its includes nest at most `max_lookups` deep.
pub fn Counter.lookups(edit self, name: Str) -> Int {
  claim identical(@book, old @book) and result == needed(@book, name)

  book = copy @book
  var total = @redirects(name)
  for at, rule in book.rules(name) {
    invariant total == redirects_of(book, name) + needed_by_first(book, name, at)

    if rule is :include(included) { total += 1 + @lookups(included) }
  }

  total
}

// For when just one count is wanted.
pub fn count(take book: Frozen<Book>, name: Str) -> Int {
  claim result == needed(old book, name)

  var counter = Counter(book)
  counter.lookups(name)
}
