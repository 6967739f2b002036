// Changes a policy's settings, which are its teams, its domain and its DNS name.
import ./books { Book }
import ./policies { Policy }
import ./registry { Registry }

// Changes anything about a policy but its rules, and adds the policy if it's new. A caller that
// sets a lookup limit has to check that it's high enough.
pub fn configure<E>(edit registry: Registry, name: Str, change: fn(edit Policy) fails E) {
  if not try_to_configure(edit registry, name, change).is_empty() {
    panic("the new limit is too low")
  }
}

// Returns the domains that the change would push over their limits. If there are any, it isn't
// saved.
pub fn try_to_configure<E>(
  edit registry: Registry,
  name: Str,
  change: fn(edit Policy) fails E,
) -> List<Text> {
  current = registry.book()
  var policies = copy current.policies
  policies.get_or_insert(name, Frozen.of(Policy {})).edit_value(policy => change(edit policy))
  revised = Book.of(policies) catch _ { panic("the rules were changed") }
  verdict = registry.change(current, revised, none).verdict
  if not verdict.cut_off.is_empty() { panic("the rules are the same, so nobody is cut off") }
  verdict.over_limit
}
