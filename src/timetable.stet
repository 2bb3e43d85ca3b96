// Builds one day's bell times. Lunches and assemblies keep their times, and the classes share out
// the stretches between them.
import server/store
import ./names { Name }
import ./refusal { Reason }

// A time of day, in minutes after midnight.
pub type Minute = Int where 0 <= it < 1_440
pub type PassingMinutes = Int where 0 <= it <= 60
pub type ClassMinutes = Int where 1 <= it < 1_440

// A lunch or an assembly.
pub data Event { name: Name, start: Minute, end: Minute } where start < end

// A regular day's times, and what any day has to keep.
pub data Bells {
  start: Minute,
  end: Minute,
  passing: PassingMinutes,
  shortest_class: ClassMinutes,
  lunches: List<Event>,
}

pub type Activity = class(Name) | passing | free | lunch(Name) | assembly(Name)
pub data Block { start: Minute, end: Minute, activity: Activity } where start < end

pub type Timetable {
  pub readonly start: Minute,
  pub readonly end: Minute,
  pub readonly blocks: List<Block> = [],
}
  // The blocks fill the day from its start to its end, and each begins as the one before it ends.
  claim if @blocks.is_empty() {
    @start == @end
  } else {
    @blocks[0].start == @start and @blocks[@blocks.size - 1].end == @end
  }
  claim every i in 1..@blocks.size { @blocks[i - 1].end == @blocks[i].start }

pub Timetable is store.Row

// Whether this is a timetable for that day, with those classes and events and no others. It shares
// nothing with `build`, so that it would catch a slip there.
pub fn Timetable.is_for(
  self,
  bells: Bells,
  start: Minute,
  end: Minute,
  assemblies: [Event],
  periods: [Name],
) -> Bool {
  @start == start
    and @end == end
    and classes_in(@blocks) == periods
    and (bells.lunches.all(lunch => @blocks.any(block => block.is_lunch(lunch))))
    and (assemblies.all(assembly => @blocks.any(block => block.is_assembly(assembly))))
    and @blocks.all(block => block.belongs(bells, assemblies))
}

// The periods that these blocks teach, in order.
fn classes_in(blocks: [Block]) -> List<Name> {
  blocks.filter_map(block => if block.activity is :class(period) { period } else { none })
}

fn Block.is_lunch(self, lunch: Event) -> Bool {
  @activity is :lunch(name) and name == lunch.name and @start == lunch.start and @end == lunch.end
}

fn Block.is_assembly(self, event: Event) -> Bool {
  @activity is :assembly(name)
    and name == event.name
    and @start == event.start
    and @end == event.end
}

fn Block.belongs(self, bells: Bells, assemblies: [Event]) -> Bool {
  match @activity {
    :class(_) => @end - @start >= bells.shortest_class
    :lunch(_) => bells.lunches.any(lunch => @is_lunch(lunch))
    :assembly(_) => assemblies.any(assembly => @is_assembly(assembly))
    :passing | :free => true
  }
}

pub fn build(
  bells: Bells,
  start: Minute,
  end: Minute,
  assemblies: [Event],
  periods: [Name],
) -> Timetable {
  claim if succeeds { result.is_for(bells, start, end, assemblies, periods) }

  if start >= end { fail Reason.day_too_short }
  var fixed = bells.lunches.map(lunch => lunch.as_lunch())
    + assemblies.map(assembly => assembly.as_assembly())
  fixed.sort_by(block => block.start)
  if fixed.any(block => block.start < start or block.end > end) { fail Reason.outside_the_day }

  for i in 1..fixed.size {
    if fixed[i].start < fixed[i - 1].end { fail Reason.events_overlap }
  }

  stretches = List.filled_by(fixed.size + 1, i => stretch_before(fixed, i, start, end, bells))
  counts = share_out(periods.size, stretches, bells)
  var timetable = Timetable { start, end: start }, placed = 0
  for i, stretch in stretches {
    invariant timetable.end == if i < stretches.size { stretches[i].start } else { end }
    invariant every j in 0..min(i, fixed.size) { timetable.blocks.has(fixed[j]) }
    invariant placed == counts[..i].sum() and classes_in(timetable.blocks) == periods[..placed]
    invariant every block in timetable.blocks { block.belongs(bells, assemblies) }

    timetable.add_classes(stretch, periods[placed..placed + counts[i]], bells)
    placed += counts[i]
    if i < fixed.size { timetable.add_until(fixed[i].end, fixed[i].activity) }
  }

  timetable
}

// Returns the reason to refuse a dismissal at `end`, which is before a lunch is over. The lunch is
// only to blame if the day could be built without the rest of it.
pub fn reason_against_dismissal(
  bells: Bells,
  start: Minute,
  end: Minute,
  assemblies: [Event],
  periods: [Name],
) -> Reason {
  _ = build(bells.cut_off_at(end), start, end, assemblies, periods) catch reason { return reason }
  :outside_the_day
}

// These bells, with only as much of their lunches as is before this time.
fn Bells.cut_off_at(self, end: Minute) -> Bells {
  lunches = @lunches.filter_map(lunch => {
    if lunch.start < end { Event { ..lunch, end: min(lunch.end, end) } } else { none }
  })

  Bells { ..self, end, lunches }
}

fn Event.as_lunch(self) -> Block { Block { start: @start, end: @end, activity: :lunch(@name) } }

fn Event.as_assembly(self) -> Block {
  Block { start: @start, end: @end, activity: :assembly(@name) }
}

// Time that no lunch or assembly takes. Students need passing time to get between one of those and
// a class, but none at either end of the day.
data Stretch {
  start: Minute,
  end: Minute,
  passing_before: PassingMinutes,
  passing_after: PassingMinutes,
}

// The stretch before `fixed[i]`, or the day's last if there's no such block.
fn stretch_before(
  fixed: [Block],
  i: Size,
  day_start: Minute,
  day_end: Minute,
  bells: Bells,
) -> Stretch {
  Stretch {
    start: if i > 0 { fixed[i - 1].end } else { day_start },
    end: if i < fixed.size { fixed[i].start } else { day_end },
    passing_before: if i > 0 { bells.passing } else { 0 },
    passing_after: if i < fixed.size { bells.passing } else { 0 },
  }
}

// The minutes that are left for teaching, if the stretch has this many classes.
fn Stretch.room_for(self, classes: Int, passing: PassingMinutes) -> Int {
  @end - @start - @passing_before - @passing_after - (classes - 1) * passing
}

spec fn Stretch.holds(self, classes: Int, bells: Bells) -> Bool {
  classes == 0
    or @end - @start - @passing_before - @passing_after - (classes - 1) * bells.passing
      >= classes * bells.shortest_class
}

// Returns how many classes each stretch gets. Each class goes where it would be longest, which
// makes the day's shortest class as long as it can be.
fn share_out(classes: Size, stretches: [Stretch], bells: Bells) -> List<Size> {
  claim if succeeds {
    result.size == stretches.size
      and result.sum() == classes
      and every i in 0..result.size { stretches[i].holds(result[i], bells) }
  }

  var counts = List<Size>.filled(stretches.size, 0)
  for placed in 0..classes {
    invariant counts.size == stretches.size and counts.sum() == placed

    lengths = List.filled_by(stretches.size, i => {
      stretches[i].room_for(counts[i] + 1, bells.passing) / (counts[i] + 1)
    })

    best = lengths.find_max_by(length => length) else panic("a day has at least one stretch")
    if lengths[best] < bells.shortest_class { fail Reason.day_too_short }
    counts[best] += 1
  }

  counts
}

// Fills a stretch with classes of equal length. Any odd minutes go to the earliest.
fn Timetable.add_classes(edit self, stretch: Stretch, periods: [Name], bells: Bells) {
  proved require @end == stretch.start <= stretch.end and stretch.holds(periods.size, bells)
  claim @start == old @start and @end == stretch.end
  claim every block in old @blocks { @blocks.has(block) }
  claim classes_in(@blocks) == classes_in(old @blocks) + periods
  claim every block in @blocks { (old @blocks).has(block) or block.belongs(bells, []) }

  if periods.is_empty() { return @add_until(stretch.end, :free) }

  var room = stretch.room_for(periods.size, bells.passing)
  for i, period in periods {
    invariant room >= (periods.size - i) * bells.shortest_class
    invariant @end + room + (periods.size - i) * bells.passing + stretch.passing_after
      == stretch.end + if i == 0 { bells.passing - stretch.passing_before } else { 0 }
    invariant classes_in(@blocks) == classes_in(old @blocks) + periods[..i]
    invariant @start == old @start and every block in old @blocks { @blocks.has(block) }
    invariant every block in @blocks { (old @blocks).has(block) or block.belongs(bells, []) }

    @add_until(@end + if i == 0 { stretch.passing_before } else { bells.passing }, :passing)
    length = room.ceil_div(periods.size - i)
    @add_until(@end + length, :class(period))
    room -= length
  }

  @add_until(stretch.end, :passing)
}

fn Timetable.add_until(edit self, end: Minute, activity: Activity) {
  proved require end >= @end

  if end == @end { return }
  @blocks.push(Block { start: @end, end, activity })
  @end = end
}
