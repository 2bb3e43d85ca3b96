// How times and days are written in requests and replies.
import error
import json { Json }
import time { Date }
import ./day { Day }
import ./names { Name }
import ./timetable { Block, Event, Minute }

pub type PageSize = Int where 1 <= it <= 200

// A time of day, written as "08:05".
pub data ClockTime { minute: Minute }

pub ClockTime is Shown {
  fn text(self) -> Text { "{(@minute / 60).zero_pad(2)}:{(@minute % 60).zero_pad(2)}" }
}

pub ClockTime is FromText {
  misfit = "must be a time such as 08:05"

  fn read(text: Str) -> ClockTime? {
    if text.size != 5 { return none }
    parsed = try time.TimeOfDay.parse(text)
    ClockTime { minute: parsed.hour * 60 + parsed.minute }
  }
}

pub fn ClockTime.new(minute: Minute) -> ClockTime { ClockTime { minute } }

pub data EventView is Json { name: Name, start: ClockTime, end: ClockTime }

pub fn EventView.of(event: Event) -> EventView {
  EventView { name: event.name, start: ClockTime(event.start), end: ClockTime(event.end) }
}

pub fn EventView.to_event(self) -> Event {
  if @end.minute <= @start.minute {
    fail error.bad_request("a lunch or an assembly has to end after it starts", code: "no_length")
  }

  Event { name: @name, start: @start.minute, end: @end.minute }
}

pub data BlockView is Json {
  start: ClockTime,
  end: ClockTime,
  kind: Text,
  name: Text?,
  course: Text? = none,  // Only a student's own day has it.
}

pub fn BlockView.of(block: Block) -> BlockView {
  (kind, name): (Text, Text?) = match block.activity {
    :class(period) => ("class", period)
    :passing => ("passing", none)
    :free => ("break", none)
    :lunch(lunch) => ("lunch", lunch)
    :assembly(assembly) => ("assembly", assembly)
  }

  BlockView { start: ClockTime(block.start), end: ClockTime(block.end), kind, name }
}

pub type Schedule =
  | regular
  | late_start
  | early_dismissal
  | assembly
  | late_start_and_early_dismissal
  | late_start_and_assembly
  | early_dismissal_and_assembly
  | late_start_and_early_dismissal_and_assembly
  | closed
  | no_school

pub data DayView is Json {
  date: Date,
  schedule: Schedule,
  rotation_day: Text? = none,
  swapped: Bool = false,
  exam: Bool = false,
  makes_up: Date? = none,
  blocks: List<BlockView> = [],
}

pub fn DayView.of(day: Day) -> DayView {
  hours = day.hours() else return DayView { date: day.date, schedule: :closed }
  DayView {
    date: day.date,
    schedule: open_schedule(
      hours.late_start is not none,
      hours.early_dismissal is not none,
      not hours.assemblies.is_empty(),
    ),
    rotation_day: day.lineup.rotation_day,
    swapped: day.lineup.is_swapped,
    exam: day.is_exam,
    makes_up: day.makes_up?.date,
    blocks: day.blocks().map(block => BlockView.of(block)),
  }
}

pub fn DayView.on(date: Date, day: Day?) -> DayView {
  DayView.of(day else return DayView { date, schedule: :no_school })
}

table open_schedule(starts_late: Bool, ends_early: Bool, has_assembly: Bool) -> Schedule {
  false | false | false => :regular
  true  | false | false => :late_start
  false | true  | false => :early_dismissal
  false | false | true  => :assembly
  true  | true  | false => :late_start_and_early_dismissal
  true  | false | true  => :late_start_and_assembly
  false | true  | true  => :early_dismissal_and_assembly
  true  | true  | true  => :late_start_and_early_dismissal_and_assembly
}
