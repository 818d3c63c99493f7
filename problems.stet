// The reasons why a call is refused.

part of quorum

pub type Problem =
  | repeated_replica(Text)
  | unknown_replica(Text)
  | bad_capacity(Text)  // This replica has a capacity below 1.
  | bad_read_share
  | groups_miss(Miss)
  | no_groups(Side)  // This side's rule can't be met, at least within `max_group_size`.
  | too_many_steps(Size)  // A search reached `max_steps`, which this holds.
  | too_many_down(Side)  // The replicas that are up can't meet this side's rule.
  | over_size_limit(List<Text>)  // Every group that's up is too large to be listed. This is one.
  | unsurvivable(List<Text>, Stoppage)  // This outage of the setup would stop the service.

// A side that has no listed group up, and the failure of a draw for it, which is `:too_many_down`
// or `:over_size_limit`.
pub data Stoppage { side: Side, reason: Problem }

// The side really has no group up, the reason is the right one, and the reads are blamed first.
pub spec fn Stoppage.is_true(self, reads: Rule, writes: Rule, limit: Size?, down: [Text]) -> Bool {
  rule = if @side is :read { reads } else { writes }
  not has_group_up(rule, limit, down)
    and (@side is :read or has_group_up(reads, limit, down))
    and match @reason {
      :too_many_down(named) => named == @side and not has_group_up(rule, none, down)
      :over_size_limit(offered) => is_minimal_for(offered, rule) and not overlap(offered, down)
      else => false
    }
}

pub spec fn has_group_up(rule: Rule, limit: Size?, down: [Text]) -> Bool {
  any group: List<Text> {
    satisfies(group, rule) and not overlap(group, down) and is_within_limit(group, limit)
  }
}

pub spec fn Problem.is_pair_or_bad_input(self) -> Bool {
  self is :groups_miss(_)
    or self is :bad_capacity(_) | :bad_read_share | :repeated_replica(_) | :unknown_replica(_)
}

Problem is Shown {
  fn text(self) -> Text {
    match self {
      :repeated_replica(name) => "replica {name} is listed twice"
      :unknown_replica(name) => "{name} isn't one of the replicas"
      :bad_capacity(name) => "the capacities of replica {name} have to be at least 1"
      :bad_read_share => "read_share has to be from 0 to 1"
      :groups_miss(miss) =>
        "read group {listed(miss.read_group)} misses write group {listed(miss.write_group)}"
      :no_groups(side) => "no group meets the {side.name} rule, or none within max_group_size"
      :too_many_steps(limit) =>
        "the rules have too many groups to search within max_steps, which is {limit}"
      :too_many_down(side) => "too many replicas are down to meet the {side.name} rule"
      :over_size_limit(group) => "only groups over max_group_size are up, such as {listed(group)}"
      :unsurvivable(outage, stoppage) =>
        "outage {listed(outage)} would stop every {stoppage.side.name}: {stoppage.reason}"
    }
  }
}

fn listed(group: [Text]) -> Text { "[{group.join(", ")}]" }
