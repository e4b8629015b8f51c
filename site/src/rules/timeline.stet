// The record of who did what in each minute of a day, and what can be read from it.
import json { Json }
import ./jobs { Job }

pub const minutes_in_day = 720

pub fn percent_of_day(minute: Int) -> F64 { F64(minute) * 100.0 / F64(minutes_in_day) }

// An adult who helps for longer than this in a day is overworked.
pub const overwork_minutes = 330

// One minute of the day, with each adult's job in the order of the day's adults. `played` has the
// ids of the pups whose recordings played, and `unanswered` of those who called with no adult on an
// errand for them.
pub data Minute { jobs: List<Job>, played: List<Int> = [], unanswered: List<Int> = [] }

// The minutes from `start` up to, but not including, `end`.
pub data Span { key start: u16, end: u16 }
pub Span is Json

pub fn Span.length(self) -> Int { Int(@end) - @start }

// The stretches in which nobody was on watch.
pub fn gaps(log: [Minute]) -> List<Span> {
  require log.size <= minutes_in_day

  // A minute is in a gap if nobody was on watch, and only then.
  claim every minute in 0..log.size {
    result.any(gap => gap.start <= minute < gap.end) == not log[minute].jobs.has(:watch)
  }

  claim every gap in result { gap.start < gap.end <= log.size }

  // The gaps are in order and never touch, so one stretch is never counted as two.
  claim every i in 1..result.size { result[i - 1].end < result[i].start }
  claim total_minutes(result) == log.count(minute => not minute.jobs.has(:watch))

  spans_of(log.map(minute => not minute.jobs.has(:watch)))
}

// The stretches that one adult spent on one job.
pub fn shifts(log: [Minute], adult: Int, job: Job) -> List<Span> {
  require log.size <= minutes_in_day
  claim every minute in 0..log.size {
    result.any(shift => shift.start <= minute < shift.end) == (log[minute].jobs.get(adult) == job)
  }

  spans_of(log.map(minute => minute.jobs.get(adult) == job))
}

// The stretch in which a pup's recording played.
pub fn played(log: [Minute], pup_id: Int) -> List<Span> {
  require log.size <= minutes_in_day
  claim every minute in 0..log.size {
    result.any(span => span.start <= minute < span.end) == log[minute].played.has(pup_id)
  }

  claim every span in result { span.start < span.end <= log.size }

  spans_of(log.map(minute => minute.played.has(pup_id)))
}

// The stretches in which a pup called, and no adult had an errand for it.
pub fn unanswered(log: [Minute], pup_id: Int) -> List<Span> {
  require log.size <= minutes_in_day
  claim every minute in 0..log.size {
    result.any(span => span.start <= minute < span.end) == log[minute].unanswered.has(pup_id)
  }

  claim every span in result { span.start < span.end <= log.size }

  spans_of(log.map(minute => minute.unanswered.has(pup_id)))
}

fn spans_of(marks: [Bool]) -> List<Span> {
  require marks.size <= minutes_in_day
  claim every minute in 0..marks.size {
    result.any(span => span.start <= minute < span.end) == marks[minute]
  }

  claim every span in result { span.start < span.end <= marks.size }
  claim every i in 1..result.size { result[i - 1].end < result[i].start }
  claim total_minutes(result) == marks.count(is_marked => is_marked)

  var spans = List<Span>()
  for minute, is_marked in marks {
    if not is_marked { continue }
    if spans.size > 0 and spans[spans.size - 1].end == minute {
      spans[spans.size - 1].end += 1
    } else {
      spans.push(Span { start: u16(minute), end: u16(minute + 1) })
    }
  }

  spans
}

pub fn total_minutes(spans: [Span]) -> Int { spans.sum(span => span.length()) }

pub fn minutes_helping(log: [Minute], adult: Int) -> Int {
  log.count(minute => minute.jobs.get(adult) is some(job) and job.is_helping())
}

pub fn is_overworked(log: [Minute], adult: Int) -> Bool {
  // That's more than five and a half hours, at any of the three helping jobs.
  claim result
    == (log.count(minute => minute.jobs.get(adult) is some(:watch | :babysit | :teach)) > 330)

  minutes_helping(log, adult) > overwork_minutes
}
