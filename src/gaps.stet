// The times for which a recording has no samples, because the crew's logger lost them.
import ./detector { Time }

// A flash may be left out if it's this near a gap.
pub const blind_time = 200

// From the first sample that was lost to the next that arrived. These are small because a day may
// have over 200,000 of them.
pub data Gap { start: u32, end: u32 } where start < end

pub type Gaps { pub readonly list: List<Gap> = [] }
  claim every at in 0..@list.size {
    every before in 0..at { @list[before].end < @list[at].start }
  }

pub fn Gaps.new() -> Gaps { Gaps {} }

pub fn Gaps.is_empty(self) -> Bool { @list.is_empty() }

// Joins the new gap to the last one if all the time between them is blind. That bounds their
// number, however often the link drops.
pub fn Gaps.add(edit self, start: Time, end: Time) {
  require start < end, @list.last() is not some(_) or @list[@list.size - 1].end <= start

  // The new gap is kept, and no earlier one is forgotten.
  claim any gap in @list { gap.start <= start and end <= gap.end }
  claim every at, gap in old @list { @list[at].start == gap.start and gap.end <= @list[at].end }

  if edit @list.last() is some(last) and start - Int(last.end) < 2 * blind_time {
    last.end = u32(end)
  } else {
    @list.push(Gap { start: u32(start), end: u32(end) })
  }
}

// Whether any of the time from `from` until `to` was lost.
pub fn Gaps.overlap(self, from: Int, to: Int) -> Bool {
  claim result == not are_clear_of(self, from, to)

  @first_after(from) is some(gap) and gap.start < to
}

pub spec fn are_clear_of(gaps: Gaps, from: Int, to: Int) -> Bool {
  every gap in gaps.list { gap.end <= from or to <= gap.start }
}

// Returns the time from the first gap between these times to the last, as if it were all one.
pub fn Gaps.span_between(self, from: Time, to: Time) -> Gap? {
  if not @overlap(from, to) { return none }

  first = @first_after(from) else panic("some gap overlaps")
  last = @list[@list.partition_point(gap => gap.start < to) - 1]
  Gap { start: first.start, end: last.end }
}

// Returns the first gap that ends after this time.
fn Gaps.first_after(self, time: Int) -> Gap? {
  @list.get(@list.partition_point(gap => gap.end <= time))
}

// How much was lost from this time on.
pub fn Gaps.time_lost_since(self, time: Time) -> Int {
  claim result == time_in(self, time)

  @list.sum(gap => max(Int(gap.end) - max(Int(gap.start), time), 0))
}

pub spec fn time_in(gaps: Gaps, since: Int) -> Int {
  gaps.list.sum(gap => max(Int(gap.end) - max(Int(gap.start), since), 0))
}

// Returns the length of each stretch of samples, before, between and after the gaps.
pub fn Gaps.stretches(self, duration: Time) -> List<Int> {
  List.filled_by(@list.size + 1, at => {
    end = if at == @list.size { duration } else { Int(@list[at].start) }
    start = if at == 0 { 0 } else { Int(@list[at - 1].end) }
    end - start
  })
}
