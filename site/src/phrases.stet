// The sentences in which the page reports on an inquiry.
import ./balance { Place, Tilt }
import ./inquiry { Inquiry, Verdict }
import ./words { Fault }

table tilt_phrase(tilt: Tilt) -> Str {
  :left  => "The left pan sinks"
  :level => "The beam stays level"
  :right => "The right pan sinks"
}

pub fn beam_report(inquiry: Inquiry, load: [Place]) -> Text {
  if inquiry.reading(load) is some(seen) { return "{tilt_phrase(seen)}." }
  match inquiry.refusal(load) {
    none => "The beam is pinned until you weigh."
    some(:none_left) => "No weighings are left. Name the letter."
    else => "Put at least one word on each pan."
  }
}

pub fn what_to_find(faults: [Fault]) -> Text {
  ways = faults.map(fault => match fault {
    :hollow => "hollow and weighs nothing"
    :heavy => "heavy and weighs double"
  })

  "One of these letters is {ways.join(", or else is ")}."
}

pub table verdict_phrase(verdict: Verdict) -> Str {
  :certain  => "Proved by the balance"
  :lucky    => "A lucky guess"
  :mistaken => "A mistake"
}
