// The reasons why a call is refused.

part of quorum

pub type Problem = repeated_replica(Text) | unknown_replica(Text)

Problem is Shown {
  fn text(self) -> Text {
    match self {
      :repeated_replica(name) => "replica {name} is listed twice"
      :unknown_replica(name) => "{name} isn't one of the replicas"
    }
  }
}
