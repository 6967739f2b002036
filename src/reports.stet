// What a client is shown of an edit's effects, a page of domains at a time.
import format
import json { Json }
import ./address_sets { AddressSet, covers }
import ./addresses { Address, Range }
import ./blame { Blame }
import ./books { Book }
import ./comparison { Comparison, is_cut_off, is_pushed_over, Verdict }
import ./expansion { permits }
import ./lookups { needed }
import ./paging { PageWanted }
import ./policies { Sender }

// `over_limit` and `cut_off` name all such domains, including those on other pages.
pub data Report {
  version: Int,  // the version of the policies that the edit is compared with
  over_limit: List<Text>,
  cut_off: List<Text>,
  domains: List<DomainReport>,
  next: Text?,
}

pub Report is Json

pub data DomainReport {
  name: Text,
  gained: List<Range>,
  lost: List<Range>,
  lookups_before: Int,
  lookups_after: Int,
  lookup_limit: Int,
  over_limit: Blame?,
  cut_off: List<SenderLoss>,
}

// The chain explains `first_lost`, which is the lowest address that the sender loses.
pub data SenderLoss { sender: Text, lost: List<Range>, first_lost: Text, blame: format.Flat<Blame> }

// A page ends early once it has this many ranges and links.
const page_entries = 20_000

// Counts all that can make a report long, which is its ranges and the links of its chains.
fn DomainReport.entries(self) -> Int {
  own = @gained.size + @lost.size + (@over_limit?.chain.size else 0)
  own + @cut_off.sum(loss => loss.lost.size + loss.blame.value.chain.size)
}

pub fn page(
  edit comparison: Comparison,
  verdict: Verdict,
  version: Int,
  wanted: PageWanted,
) -> Report {
  proved require comparison.has_verdict(verdict)
  spec before = (old comparison).before.book
  spec after = (old comparison).after.book

  // Every page names all the domains that stand in the edit's way.
  claim result.version == version
  claim result.over_limit == verdict.over_limit and result.cut_off == verdict.cut_off
  claim every report in result.domains {
    is_exact(report, before, after) and is_on_page(report.name, wanted.from, result.next)
  }

  // So the pages together leave out no domain that changes, and they come to an end.
  claim every name: Text {
    if after.domain(name) is not none and is_on_page(name, wanted.from, result.next) {
      is_unchanged(before, after, name) or any report in result.domains { report.name == name }
    }
  }

  claim result.domains.size <= wanted.limit
  claim if result.next is some(next) { next > wanted.from and not result.domains.is_empty() }

  // Only its last domain can take a page past its size.
  claim every at in 0..result.domains.size {
    result.domains[..at].sum(report => report.entries()) < page_entries
  }

  affected = affected_domains(comparison.before.book, comparison.after.book)
  names = affected.filter(name => name >= wanted.from).sorted()
  var domains = List<DomainReport>(), entries = 0, next: Text? = none
  for at, name in names {
    invariant next is none and domains.size == at <= wanted.limit and (at > 0 or entries == 0)
    invariant every i in 0..at {
      domains[i].name == names[i] and is_exact(domains[i], before, after)
    }

    invariant entries == domains.sum(report => report.entries())

    if domains.size == wanted.limit or entries >= page_entries {
      next = name
      break
    }

    report = report_on(edit comparison, name)
    entries += report.entries()
    domains.push(report)
  }

  Report { version, over_limit: verdict.over_limit, cut_off: verdict.cut_off, domains, next }
}

spec fn is_on_page(name: Str, from: Str, next: Text?) -> Bool {
  from <= name and if next is some(end) { name < end }
}

fn affected_domains(before: Book, after: Book) -> List<Text> {
  claim every j in 0..result.size {
    every i in 0..j { result[i] != result[j] }
  }

  // Nothing changes for a domain that's left out.
  claim every name: Text {
    if after.domain(name) is not none and not result.has(name) { is_unchanged(before, after, name) }
  }

  var found = List<Text>()
  for name, policy in after.policies {
    if policy.domain is not none and comparison.is_affected(before, after, name) {
      found.push(name)
    }
  }

  found
}

spec fn is_unchanged(before: Book, after: Book, name: Str) -> Bool {
  needed(before, name) == needed(after, name) and every address: Address {
    permits(before, name, address) == permits(after, name, address)
  }
}

// Whether the report has exactly what its domain gains and loses, and what each sender loses.
spec fn is_exact(report: DomainReport, before: Book, after: Book) -> Bool {
  name = report.name
  senders = before.domain(name)?.protected_senders else []
  (every address: Address {
    covers(report.gained, address) == only_permits(after, before, name, address)
  })
    and (every address: Address {
      covers(report.lost, address) == only_permits(before, after, name, address)
    })
    and are_losses(report.cut_off, senders, before, after, name)
    and report.lookups_before == needed(before, name)
    and report.lookups_after == needed(after, name)
    and report.lookup_limit == after.domain(name)?.lookup_limit
    and (report.over_limit is not none) == is_pushed_over(before, after, name)
    and if report.over_limit is some(why) { blame.explains_lookups(why, before, after, name) }
}

spec fn only_permits(one: Book, other: Book, name: Str, address: Address) -> Bool {
  permits(one, name, address) and not permits(other, name, address)
}

spec fn are_losses(
  losses: [SenderLoss],
  senders: [Sender],
  before: Book,
  after: Book,
  name: Str,
) -> Bool {
  (every loss in losses {
    any sender in senders { is_loss(loss, sender, before, after, name) }
  })
    and every sender in senders {
      keeps_all(sender, before, after, name)
        or any loss in losses { is_loss(loss, sender, before, after, name) }
    }
}

// Whichever sender it belongs to, an address is shown as cut off exactly if it needs an override.
pub proof fn shows_all_that_is_cut_off(
  report: DomainReport,
  before: Book,
  after: Book,
  address: Address,
) {
  require is_exact(report, before, after)
  claim is_cut_off(before, after, report.name, address)
    == any loss in report.cut_off { covers(loss.lost, address) }
}

spec fn is_loss(loss: SenderLoss, sender: Sender, before: Book, after: Book, name: Str) -> Bool {
  loss.sender == sender.name
    and (any address: Address {
      covers(loss.lost, address)
        and blame.explains_loss(loss.blame.value, before, after, name, address)
    })
    and not keeps_all(sender, before, after, name)
    and every address: Address {
      covers(loss.lost, address)
        == (sender.range.first <= address <= sender.range.last
          and only_permits(before, after, name, address))
    }
}

spec fn keeps_all(sender: Sender, before: Book, after: Book, name: Str) -> Bool {
  every address: Address {
    not (sender.range.first <= address <= sender.range.last
      and only_permits(before, after, name, address))
  }
}

fn report_on(edit comparison: Comparison, name: Str) -> DomainReport {
  claim identical(comparison.before.book, old comparison.before.book)
  claim identical(comparison.after.book, old comparison.after.book)
  claim result.name == name and is_exact(result, comparison.before.book, comparison.after.book)

  difference = comparison.difference(name)
  (before, after) = (copy comparison.before.book, copy comparison.after.book)
  domain = after.domain(name) else panic("it isn't a domain")
  senders = before.domain(name)?.protected_senders else []  // as for the verdict
  var cut_off = List<SenderLoss>()
  for at, sender in senders {
    invariant are_losses(cut_off, senders[..at], before, after, name)

    if loss_of(sender, difference.lost, before, after, name) is some(loss) { cut_off.push(loss) }
  }

  is_over = comparison.pushes_over(name)
  DomainReport {
    name,
    gained: difference.gained.listed(),
    lost: difference.lost.listed(),
    lookups_before: comparison.lookups_before(name),
    lookups_after: comparison.lookups_after(name),
    lookup_limit: domain.lookup_limit,
    over_limit: if is_over { blame.for_lookups(edit comparison, name) } else { none },
    cut_off,
  }
}

fn loss_of(
  sender: Sender,
  all_lost: AddressSet,
  before: Book,
  after: Book,
  domain: Str,
) -> SenderLoss? {
  proved require every address: Address {
    all_lost.has(address) == only_permits(before, after, domain, address)
  }

  claim if result is some(loss) {
    is_loss(loss, sender, before, after, domain)
  } else {
    keeps_all(sender, before, after, domain)
  }

  lost = all_lost.intersection(AddressSet.of(sender.range))
  first = try lost.first()
  SenderLoss {
    sender: sender.name,
    lost: lost.listed(),
    first_lost: addresses.format(first),
    blame: format.Flat { value: blame.for_loss(before, after, domain, first) },
  }
}
