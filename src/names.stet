// The names of policies, domains, teams and senders.

// A name is spelled as in DNS, in lower case and with no final dot, so it has only one spelling.
pub type Name = Text where is_name(it), "must be a lower-case name such as mail.example.com"

const label_bytes = ascii_set("abcdefghijklmnopqrstuvwxyz0123456789-_")

fn is_name(text: Str) -> Bool {
  text.size <= 253 and text.split('.').all(label => is_label(label))
}

fn is_label(text: Str) -> Bool {
  1 <= text.size <= 63 and text.skip(0, label_bytes) == text.size
}

expect is_name(each("a", "_spf.example.com", "mail-1", "a".repeat(63)))

expect not is_name(
  each("", "Example.com", "example.com.", "a..b", "a b", "a/b", "é", "a".repeat(64))
)

expect is_name("a.".repeat(126) + "a") and not is_name("a.".repeat(126) + "aa")
