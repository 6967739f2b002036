// Ways for tests to reorder and revise a list of rules, whether they're real or a model's.
import random

pub fn every_order<T: Equal + Copy>(rules: [T]) -> List<List<T>> {
  if rules.is_empty() { return [[]] }
  rules.flat_map(head => every_order(rules.filter(rule => rule != head)).map(rest => [head] + rest))
}

// Pairs each rule with each one that's behind it.
pub fn pairs_of<T: Key + Copy>(rules: [T]) -> Set<(T, T)> {
  var pairs = Set<(T, T)>()
  for at, rule in rules { pairs.extend(rules[at + 1..].map(later => (rule, later))) }
  pairs
}

// Makes from 1 to `max_changes` changes, as an author would. Each puts one of `choices` anywhere in
// the list, which moves it or adds it. But one that's already there may be removed instead.
pub fn revised<T: Equal + Copy>(
  edit rng: random.Rng,
  take rules: List<T>,
  choices: [T],
  max_changes: Int = 2,
  percent_removed: Int = 0,
) -> List<T> {
  for _ in 0..=rng.below(max_changes) {
    rule = rng.choice(choices) else continue
    is_removal = rules.has(rule) and rng.below(100) < percent_removed
    rules.retain(other => other != rule)
    if not is_removal { rules.insert(rng.below(rules.size + 1), rule) }
  }

  rules
}
