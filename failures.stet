// The ways in which the adviser's calls fail. `NoSizeFits` is in answer.stet, which decides it.

part of adviser

// No run of this kind is remembered, so there's nothing to base advice on.
pub data NoRuns { kind: Text }

NoRuns is Shown {
  fn text(self) -> Text { "no runs of {@kind} have been reported" }
}

// The caller's mistake. The call changed nothing.
pub type Invalid = duplicate_resource(Text) | unknown_resource(Text) | no_usage | nothing_ran_out

Invalid is Shown {
  fn text(self) -> Text {
    match self {
      :duplicate_resource(name) => "two resources are named {name}"
      :unknown_resource(name) => "no resource is named {name}"
      :no_usage => "the run gives no resource's usage"
      :nothing_ran_out => "the run needs no retry, since nothing ran out"
    }
  }
}

// The caller asked to remember fewer than one job. The call changed nothing. This isn't a case of
// `Invalid`, so that a match on those needn't change.
pub data InvalidLimit { limit: Int }

InvalidLimit is Shown {
  fn text(self) -> Text { "a limit must be at least 1 job, and not {@limit}" }
}

// The caller gave a ceiling that leaves no size to request. The call changed nothing. Like
// `InvalidLimit`, this isn't a case of `Invalid`.
pub data InvalidCeiling { resource: Text, ceiling: Int, smallest: Amount }

InvalidCeiling is Shown {
  fn text(self) -> Text {
    "a ceiling for {@resource} must be at least its smallest size, {@smallest}, and not {@ceiling}"
  }
}
