// What a client is shown of an edit's effects, a page of domains at a time.
import format
import json { Json }
import ./address_sets { AddressSet, covers }
import ./addresses { Address, Range }
import ./blame { Blame }
import ./books { Book }
import ./comparison { Comparison, Verdict }
import ./expansion { permits }
import ./paging { PageWanted }
import ./policies { Sender }

// `over_limit` and `cut_off` name all such domains, including those on other pages.
pub data Report {
  version: Int,  // the version of the policies that the edit is compared with
  over_limit: List<Text>,
  cut_off: List<Text>,
  domains: List<DomainReport>,
  next: Text?,
}

pub Report is Json

pub data DomainReport {
  name: Text,
  gained: List<Range>,
  lost: List<Range>,
  lookups_before: Int,
  lookups_after: Int,
  lookup_limit: Int,
  over_limit: Blame?,
  cut_off: List<SenderLoss>,
}

// The chain explains `first_lost`, which is the lowest address that the sender loses.
pub data SenderLoss { sender: Text, lost: List<Range>, first_lost: Text, blame: format.Flat<Blame> }

// A page ends early once it has this many ranges.
const page_ranges = 20_000

pub fn page(
  edit comparison: Comparison,
  verdict: Verdict,
  version: Int,
  wanted: PageWanted,
) -> Report {
  affected = affected_domains(comparison.before.book, comparison.after.book)
  var domains = List<DomainReport>(), ranges = 0, next: Text? = none
  for name in affected.filter(name => name >= wanted.from).sorted() {
    if domains.size == wanted.limit or ranges >= page_ranges {
      next = name
      break
    }

    report = report_on(edit comparison, name)
    ranges += report.gained.size + report.lost.size + report.cut_off.sum(loss => loss.lost.size)
    domains.push(report)
  }

  Report { version, over_limit: verdict.over_limit, cut_off: verdict.cut_off, domains, next }
}

fn affected_domains(before: Book, after: Book) -> List<Text> {
  // Nothing changes for a domain that's left out.
  claim every name: Text {
    if after.domain(name) is not none and not result.has(name) { is_unchanged(before, after, name) }
  }

  var found = List<Text>()
  for name, policy in after.policies {
    if policy.domain is not none and comparison.is_affected(before, after, name) {
      found.push(name)
    }
  }

  found
}

spec fn is_unchanged(before: Book, after: Book, name: Str) -> Bool {
  every address: Address {
    permits(before, name, address) == permits(after, name, address)
  }
}

fn report_on(edit comparison: Comparison, name: Str) -> DomainReport {
  claim result.name == name
  claim every address: Address {
    covers(result.gained, address)
      == (not permits(comparison.before.book, name, address)
        and permits(comparison.after.book, name, address))
  }

  claim every address: Address {
    covers(result.lost, address)
      == (permits(comparison.before.book, name, address)
        and not permits(comparison.after.book, name, address))
  }

  difference = comparison.difference(name)
  (before, after) = (comparison.before.book, comparison.after.book)
  domain = after.domain(name) else panic("it isn't a domain")
  is_over_limit = after.lookups(name) > domain.lookup_limit
  DomainReport {
    name,
    gained: difference.gained.listed(),
    lost: difference.lost.listed(),
    lookups_before: before.lookups(name),
    lookups_after: after.lookups(name),
    lookup_limit: domain.lookup_limit,
    over_limit: if is_over_limit { blame.for_lookups(before, after, name) } else { none },
    cut_off: domain.protected_senders.filter_map(
      sender => loss_of(sender, difference.lost, before, after, name)
    ),
  }
}

fn loss_of(
  sender: Sender,
  all_lost: AddressSet,
  before: Book,
  after: Book,
  domain: Str,
) -> SenderLoss? {
  lost = all_lost.intersection(AddressSet.of(sender.range))
  first = try lost.first()
  SenderLoss {
    sender: sender.name,
    lost: lost.listed(),
    first_lost: addresses.format(first),
    blame: format.Flat { value: blame.for_loss(before, after, domain, first) },
  }
}
