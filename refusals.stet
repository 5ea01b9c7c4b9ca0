// Why a call that makes or changes a plan may be refused.
//
// A new reason needs a type of its own. As a case of one of these, it would stop a program that
// matches every case from compiling.

part of clockface

// Why something couldn't go into a plan.
pub type Refusal =
  | cycle_not_positive(Int)
  | headway_does_not_divide(line: Text, headway: Int, cycle: Int)
  | negative_time(line: Text)
  | no_legs(line: Text)
  | duplicate_line(line: Text)
  | unknown_line(line: Text)
  | no_arrival(line: Text, hub: Text)
  | no_departure(line: Text, hub: Text)
  | negative_walk(Transfer)
  | duplicate_transfer(Transfer)
  | unlisted_transfer(Transfer)

Refusal is Shown {
  fn text(self) -> Text {
    match self {
      :cycle_not_positive(cycle) => "a cycle has to last at least a minute, not {cycle}"
      :headway_does_not_divide(line, headway, cycle) =>
        "line {line}'s headway of {headway} min doesn't divide the cycle of {cycle} min"
      :negative_time(line) => "line {line} has a negative first departure, running time or dwell"
      :no_legs(line) => "line {line} has no stop after its origin"
      :duplicate_line(line) => "there's already a line {line}"
      :unknown_line(line) => "there's no line {line}"
      :no_arrival(line, hub) => "line {line} doesn't arrive at {hub}"
      :no_departure(line, hub) => "line {line} doesn't depart from {hub}"
      :negative_walk(transfer) => "the transfer from {transfer} has a negative walk"
      :duplicate_transfer(transfer) => "the transfer from {transfer} is already listed"
      :unlisted_transfer(transfer) => "the transfer from {transfer} isn't listed"
    }
  }
}

// Why a transfer couldn't have a longest wait.
pub type WaitRefusal = longest_wait_below_walk(Transfer) | walk_too_long(Transfer)

WaitRefusal is Shown {
  fn text(self) -> Text {
    match self {
      :longest_wait_below_walk(transfer) =>
        "the transfer from {transfer} has a longest wait below its walk"
      :walk_too_long(transfer) => "the transfer from {transfer} has a walk that's too long"
    }
  }
}

// Why a stop's transfers couldn't be listed.
pub type HubRefusal = no_lines_meet(hub: Text)

HubRefusal is Shown {
  fn text(self) -> Text {
    match self {
      :no_lines_meet(hub) => "no two lines meet at {hub}"
    }
  }
}

// Why a line couldn't have a leeway.
pub type LeewayRefusal = leeway_out_of_range(line: Text)

LeewayRefusal is Shown {
  fn text(self) -> Text {
    match self {
      :leeway_out_of_range(line) =>
        "line {line}'s leeway has to be from 0 to {max_leeway} min each way"
    }
  }
}
