// Shares out a policy's terms among DNS records, each of which redirects to the next.
import ./policies { Rule }
import ./terms { Term }

// The limit for a record's name and text together.
pub const max_bytes = 450

const version = "v=spf1"

// `redirect` is the name of the next record. The last has none.
pub data Record { name: Text, terms: List<Term>, redirect: Text? }

pub fn Record.text(self) -> Text {
  var text: Text = version
  for term in @terms { text.add(" {term.text()}") }

  if @redirect is some(next) { text.add(redirect_to(next)) }
  text
}

pub fn Record.size(self) -> Int { @name.size + @text().size }

// A TXT record holds its text in strings of at most 255 bytes, which a receiver joins.
pub fn Record.strings(self) -> List<Text> {
  text = @text()
  text.bytes.chunks(255).map(chunk => copy (chunk.utf8() else panic("a record is ASCII")))
}

fn redirect_to(next: Str) -> Text { " redirect={next}" }

// Records are numbered from 1.
fn name_of(published_name: Str, number: Int) -> Text {
  if number == 1 { published_name } else { "_part{number}.{published_name}" }
}

pub fn of_policy(published_name: Str, rules: [Rule]) -> List<Record> {
  claim result.flat_map(record => record.terms) == terms.of_rules(rules)
  claim are_linked(published_name, result)

  all = terms.of_rules(rules)
  var records = List<Record>(), done = 0
  loop {
    invariant 0 <= done < all.size and records.flat_map(record => record.terms) == all[..done]
    invariant every i, record in records {
      record.name == name_of(published_name, i + 1)
        and record.redirect == name_of(published_name, i + 2)
    }

    (name, next) =
      (name_of(published_name, records.size + 1), name_of(published_name, records.size + 2))
    end = done + count_to_take(name, next, all[done..])
    is_last = end == all.size
    records.push(Record {
      name,
      terms: all[done..end],
      redirect: if is_last { none } else { next },
    })

    if is_last { return records }
    done = end
  }
}

// Whether a receiver that starts at the published name is led through every record in turn.
pub spec fn are_linked(published_name: Str, records: [Record]) -> Bool {
  records.size > 0
    and records[0].name == published_name
    and records[records.size - 1].redirect is none
    and every i in 1..records.size { records[i - 1].redirect == records[i].name }
}

// A record takes all the terms that are left, if they fit. Otherwise it takes as many as fit along
// with its redirect, and at least one.
fn count_to_take(name: Str, next: Str, left: [Term]) -> Int {
  claim if not left.is_empty() { 1 <= result <= left.size }

  room = max_bytes - name.size - version.size
  room_with_redirect = room - redirect_to(next).size
  var size = 0, count = 1
  for at, term in left {
    size += term.size()
    if size > room { return count }
    if size <= room_with_redirect { count = at + 1 }
  }

  left.size
}

// Each redirect costs a receiver one lookup.
pub fn redirects(published_name: Str, rules: [Rule]) -> Int {
  of_policy(published_name, rules).size - 1
}
