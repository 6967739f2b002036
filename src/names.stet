// The names of policies, domains, teams and senders.

// A name is spelled as in DNS, in lower case and with no final dot, so it has only one spelling.
pub type Name = Text where is_name(it), "must be a lower-case name such as mail.example.com"

const label_bytes = ascii_set("abcdefghijklmnopqrstuvwxyz0123456789-_")

fn is_name(text: Str) -> Bool {
  text.size <= 253 and text.split('.').all(label => is_label(label))
}

fn is_label(text: Str) -> Bool {
  1 <= text.size <= 63 and text.skip(0, label_bytes) == text.size
}

expect is_name(each("a", "_spf.example.com", "mail-1", "a".repeat(63)))

expect not is_name(
  each("", "Example.com", "example.com.", "a..b", "a b", "a/b", "é", "a".repeat(64))
)

expect is_name("a.".repeat(126) + "a") and not is_name("a.".repeat(126) + "aa")

// A name that records can be published at.
pub type DnsName = Name
  where is_publishable(it), "must be a name that SPF can use, such as relays.example.com"

// With no longer names than this, any one term fits in a record along with a redirect.
const max_name_bytes = 100

// A receiver refuses a name whose last label couldn't be a top-level domain (RFC 7208, 7.1).
pub fn is_publishable(name: Str) -> Bool {
  (_, some(last)) = name.cut_last('.') else return false
  name.size <= max_name_bytes
    and not last.bytes.all(byte => byte.is_digit())
    and not (last.has('_') or last.starts_with("-") or last.ends_with("-"))
}

expect is_publishable(
  each("a.b", "_spf.a.com", "10.-a-.x1", "a.1-2", "a.1a", "a.".repeat(49) + "aa")
)

expect not is_publishable(
  each("relays", "relays.10", "relays._spf", "a.b_c", "a.-b", "a.b-", "a.".repeat(50) + "a")
)
