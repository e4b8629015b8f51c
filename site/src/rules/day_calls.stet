// Which pups are calling in a minute of the day, and what the adults hear.
part of day

const begs_below = 500

// The recording that plays beside a pup at this minute, if any.
pub fn Day.recording_playing(self, pup_id: Int, minute: Int) -> Recording? {
  claim result == @recordings.first_where(recording => day_terms.plays(recording, pup_id, minute))

  @recordings.first_where(recording => recording.is_heard(pup_id, minute))
}

pub fn Day.is_calling(self, pup: Pup, minute: Int) -> Bool {
  claim result == day_terms.calls(pup.meerkat, pup.belly, minute, @recordings)

  not pup.meerkat.is_in_nursery()
    and (pup.belly < begs_below or @recording_playing(pup.meerkat.id, minute) is not none)
}

pub fn Day.needs(self, minute: Int) -> Needs {
  claim result.has_infants == day_terms.has_an_infant(@pups)
  claim every call in result.calls {
    call.minute == minute and any pup in @pups {
      call.pup_id == pup.meerkat.id
        and day_terms.calls(pup.meerkat, pup.belly, minute, @recordings)
        and call.sounds_weeks == day_terms.sounds(pup.meerkat, minute, @recordings)
    }
  }

  claim every pup in @pups {
    if day_terms.calls(pup.meerkat, pup.belly, minute, @recordings) {
      any call in result.calls { call.pup_id == pup.meerkat.id }
    }
  }

  calling = @pups.filter(pup => @is_calling(pup, minute)).sorted_by(pup => pup.belly)
  Needs {
    has_infants: @pups.any(pup => pup.meerkat.is_in_nursery()),
    calls: calling.map(pup => pup.meerkat.call(minute, @recording_playing(pup.meerkat.id, minute))),
  }
}
