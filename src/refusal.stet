// Why a day can't be as someone asked.
import error
import time { Date }

pub table Reason      | message: Literal {
  outside_the_day     | "a lunch or an assembly is outside the school day"
  events_overlap      | "two lunches or assemblies overlap"
  day_too_short       | "the classes don't fit, without one being shorter than is allowed"
  not_a_school_day    | "it isn't one of the term's school days"
  past_day            | "the day has begun, or would have by now"
  exam_day            | "it's a pinned exam day"
  closed_day          | "the school is closed that day"
  not_late            | "a late start has to be after the regular one"
  not_early           | "an early dismissal has to be before the regular end of day"
  too_many_assemblies | "a day can have at most 10 assemblies"
  bad_swap            | "a swap needs a different one of the term's periods for each of the day's classes"
  nothing_to_make_up  | "a make-up day has to be for one of the term's closed days that isn't made up yet"
  bad_make_up_date    | "a make-up day needs a date with no school, after the lost day, at most 28 days after the term's last, and before the next term"
  needs_push          | "the lost day was pushed, so only a push can add or call off its make-up day"
  made_up             | "the day is made up, so its make-up day has to be called off first"
}

pub data Refusal { date: Date, reason: Reason }

// The reply's "field" is the date.
pub fn Refusal.to_error(self) -> error.Error {
  error.with_field(error.conflict("{@reason.message}", code: "{@reason}"), "{@date}")
}
