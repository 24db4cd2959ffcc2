// How the form puts its findings into words. The screens, the request and the labels share these.
import ./rules/house { Amount, Test }

pub fn number(amount: Amount) -> Text { amount.text().without_trailing_zeros() }

pub fn bound(test: Test) -> Str {
  if test.has_minimum { "at least" } else { "at most" }
}
