// Short ways for tests to write policies.
import ./address_sets { AddressSet }
import ./addresses { Address, Range }
import ./books { Book }
import ./policies { Policies, Policy, Rule }

pub fn range(text: Str) -> Range { Range.read(text) else panic("a bad range") }

pub fn address(text: Str) -> Address { addresses.parse(text) else panic("a bad address") }

// In "+10.0.0.0/8 -all partners", + allows, - denies, and a name is included.
pub fn rules(text: Str) -> List<Rule> { text.words().map(word => rule(word)) }

fn rule(word: Str) -> Rule {
  if word.strip_prefix("+") is some(allowed) { return :allow(range(allowed)) }
  if word.strip_prefix("-") is some(denied) { return :deny(range(denied)) }
  :include(word)
}

// Each line is a name, a colon and that policy's rules.
pub fn policies_of(lines: [Str]) -> Policies {
  var found = Policies()
  for line in lines {
    (name, text) = line.cut(':')
    found[name] = Frozen.of(Policy { rules: rules(text else panic("no colon")) })
  }

  found
}

pub fn book_of(lines: [Str]) -> Book { Book.of(policies_of(lines)) catch _ { panic("a bad book") } }

pub fn shown(set: AddressSet) -> Text { set.listed().map(each => "{each}").join(" ") }
