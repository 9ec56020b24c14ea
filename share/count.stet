// The figures that decide a ballot.

pub table Choice | title: Str {
  yes            | "Yes"
  no             | "No"
  abstain        | "Abstain"
}

pub data Count {
  yes: Size,
  no: Size,
  abstentions: Size,
  boats: Size,       // that are newly excluded
  owners: Size,      // of those boats, each counted once
  owners_for: Size,  // how many of those owners voted yes
}

pub fn Count.passes(self) -> Bool { @yes > @no }

// How many of the affected owners have to vote yes for their boats to go without an exemption.
pub fn Count.owners_needed(self) -> Int { @owners / 2 + 1 }

// Whether the newly excluded boats are exempted if the limit passes.
pub fn Count.exempts(self) -> Bool { @owners_for < @owners_needed() }

pub type Outcome = rejected | excludes_nobody | boats_exempt | boats_out

pub fn Count.outcome(self) -> Outcome {
  if not @passes() { return :rejected }
  if @boats == 0 { return :excludes_nobody }
  if @exempts() { :boats_exempt } else { :boats_out }
}
