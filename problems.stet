// The reasons why a call is refused.

part of quorum

pub type Problem =
  | repeated_replica(Text)
  | unknown_replica(Text)
  | too_many_steps(Size)  // A search reached `max_steps`, which this holds.

Problem is Shown {
  fn text(self) -> Text {
    match self {
      :repeated_replica(name) => "replica {name} is listed twice"
      :unknown_replica(name) => "{name} isn't one of the replicas"
      :too_many_steps(limit) =>
        "the rules have too many groups to search within max_steps, which is {limit}"
    }
  }
}
