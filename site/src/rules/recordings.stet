// The recorded calls that the player can play beside a pup, to fool its teachers.
import json { Json }
import ./lessons { oldest_voice }

pub type RecordedAge = Int where 1 <= it <= oldest_voice

// A recording starts on the hour, counted from dawn, and early enough to be over by dusk.
pub const hours_played = 4
pub const latest_start = 8
pub type StartHour = Int where 0 <= it <= latest_start

pub data Recording { key pup_id: Int, weeks: RecordedAge, start_hour: StartHour }
pub Recording is Json

// No pup has more than one recording.
pub spec fn are_one_to_a_pup(recordings: [Recording]) -> Bool {
  every i, one in recordings {
    every j, other in recordings { i == j or one.pup_id != other.pup_id }
  }
}

pub fn Recording.starts_at(self) -> Int { 60 * @start_hour }
pub fn Recording.ends_at(self) -> Int { 60 * (@start_hour + hours_played) }

pub fn Recording.is_heard(self, pup_id: Int, minute: Int) -> Bool {
  @pup_id == pup_id and @starts_at() <= minute < @ends_at()
}
