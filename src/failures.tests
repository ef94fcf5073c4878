// The words that a user would be shown for the attempt's failure, or else "accepted".
pub fn failure_text<T, E: Shown>(attempt: fn() -> T fails E) -> Text {
  _ = attempt() catch failure { return "{failure}" }
  "accepted"
}
