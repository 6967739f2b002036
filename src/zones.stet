// All the DNS records that a domain needs, if they can be published.
import ./books { Book }
import ./lookups { needed }
import ./names { is_publishable }
import ./records { max_bytes, Record }

pub data Zone { lookups: Int, records: List<Record> }

// Why a domain gets no records.
pub type Refusal =
  | over_limit(lookups: Int, lookup_limit: Int)
  | unusable_name(policy: Text)
  | part_name_taken(policy: Text, part_name: Text)

// `book` has just the domain and all that it reaches, and `is_published` says whether any policy at
// all is published under a name.
pub fn of_domain(take book: Frozen<Book>, name: Str, is_published: fn(Str) -> Bool) -> Zone {
  claim if succeeds { result.lookups == needed(old book, name) }
  claim if succeeds {
    (old book).domain(name) is some(domain) and result.lookups <= domain.lookup_limit
  }

  claim if succeeds {
    every record in result.records { record.size() <= max_bytes }
  }

  // No record that a receiver could be sent to is left out.
  claim if succeeds {
    every policy: Text {
      if (old book).policies.has(policy) { has_records_of(result.records, old book, policy) }
    }
  }

  lookup_limit = book.domain(name)?.lookup_limit else panic("it isn't a domain")
  count = lookups.count(book, name)
  if count > lookup_limit { fail Refusal.over_limit(count, lookup_limit) }

  var found = List<Record>()
  names = [name] + book.policies.keys().filter(other => other != name).sorted()
  for at, policy in names {
    invariant every earlier in names[..at] { has_records_of(found, book, earlier) }

    published = book.published_name(policy)
    if not is_publishable(published) { fail Refusal.unusable_name(policy) }
    own = records.of_policy(published, book.published_rules(policy))
    if own[1..].first_where(record => is_published(record.name)) is some(clash) {
      fail Refusal.part_name_taken(policy, clash.name)
    }

    found.append(own)
  }

  if found.any(record => record.size() > max_bytes) { panic("a record is too long") }
  Zone { lookups: count, records: found }
}

spec fn has_records_of(found: [Record], book: Book, policy: Str) -> Bool {
  every record in records.of_policy(book.published_name(policy), book.published_rules(policy)) {
    found.has(record)
  }
}
