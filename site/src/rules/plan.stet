// What the player decides at dawn: where the family goes, what's built there and which recordings
// are played. Nothing is final until the day starts.
import json { Json }
import ./land { Ground, Improvement, Patch, Site }
import ./meerkats { Meerkat }
import ./recordings { RecordedAge, Recording, StartHour, are_one_to_a_pup }

// Each stump, each level of a burrow and each recording takes one piece of work.
pub type Work = Int where 0 <= it <= 1_000_000

pub type Plan {
  pub readonly ground: Ground,
  pub readonly site: Site,
  pub readonly work_left: Work,
  as_found: Site,
  budget: Work,
  pub readonly recordings: List<Recording> = [],
}
  // Nothing is built or played for free, and no work goes missing.
  claim @work_left + @site.work_done() + @recordings.size == @budget + @as_found.work_done()
  // allow(slow-guard): a family has six pups out at most.
  claim are_one_to_a_pup(@recordings)
  // allow(slow-guard): a ground has seven patches.
  claim land.are_apart(@site.stumps)

pub Plan is Json

pub fn Plan.new(ground: Ground, site: Site, budget: Work) -> Plan {
  proved require land.are_apart(site.stumps)
  claim result.ground == ground and result.site == site and result.work_left == budget
  claim result.starts_from(site, budget) and result.recordings.is_empty()

  Plan { ground, site, work_left: budget, as_found: site, budget }
}

// Whether this plan was begun on the site as it stood, with this much work.
pub spec fn Plan.starts_from(self, site: Site, work: Int) -> Bool {
  @as_found == site and @budget == work
}

pub fn Plan.is_changed(self) -> Bool { @site != @as_found or not @recordings.is_empty() }

pub fn Plan.can_improve(self, improvement: Improvement) -> Bool {
  @work_left > 0 and @site.burrow.level(improvement) < land.top_level
}

pub fn Plan.improve(edit self, improvement: Improvement) {
  claim @work_left + @site.work_done() == old @work_left + (old @site).work_done()
  claim @starts_from(old @as_found, old @budget) and @recordings == old @recordings

  // The part that was chosen gains a level if there's work and room for one, and no other changes.
  claim @ground == old @ground and @site == Site { ..old @site, burrow: @site.burrow }
  claim every part: Improvement {
    before = (old @site).burrow.level(part)
    is_built = part == improvement and old @work_left > 0 and before < 2
    @site.burrow.level(part) == before + if is_built { 1 } else { 0 }
  }

  if not @can_improve(improvement) { return }
  @site.burrow.set_level(improvement, @site.burrow.level(improvement) + 1)
  @work_left -= 1
}

pub fn Plan.can_toggle_stump(self, patch: Patch) -> Bool {
  @work_left > 0 or @site.stumps.has(patch)
}

// Taking a stump away gives its work back, so a stump can always be moved.
pub fn Plan.toggle_stump(edit self, patch: Patch) {
  claim @work_left + @site.work_done() == old @work_left + (old @site).work_done()
  claim @starts_from(old @as_found, old @budget) and @recordings == old @recordings

  // The patch that was chosen loses its stump, or gains one if there's work, and no other changes.
  claim @ground == old @ground and @site.burrow == old @site.burrow and @site.food == old @site.food
  claim @site.stumps.has(patch) == (not (old @site).stumps.has(patch) and old @work_left > 0)
  claim every other: Patch {
    other == patch or @site.stumps.has(other) == (old @site).stumps.has(other)
  }

  if @site.stumps.find(patch) is some(index) {
    _ = @site.stumps.remove(index)
    @work_left += 1
  } else if @work_left > 0 {
    @site.stumps.push(patch)
    @work_left -= 1
  }
}

pub fn Plan.recording_set_for(self, pup_id: Int) -> Recording? {
  @recordings.first_where(recording => recording.pup_id == pup_id)
}

pub fn Plan.can_set_recording(self, pup: Meerkat) -> Bool {
  pup.is_pupil() and (@work_left > 0 or @recording_set_for(pup.id) is not none)
}

// Gives a pup a recording, or changes the one that it has.
pub fn Plan.set_recording(edit self, pup: Meerkat, weeks: RecordedAge, start_hour: StartHour) {
  spec had_one = (old @recordings).any(recording => recording.pup_id == pup.id)
  spec is_allowed = 3 <= pup.age_weeks <= 11 and (had_one or old @work_left > 0)
  claim if is_allowed {
    @recordings.has(Recording { pup_id: pup.id, weeks, start_hour })
  } else {
    identical(self, old self)
  }

  // A new one costs a piece of work and a change is free. Nothing else in the plan is touched.
  claim @work_left == old @work_left - if is_allowed and not had_one { 1 } else { 0 }
  claim @ground == old @ground and @site == old @site and @starts_from(old @as_found, old @budget)
  claim every other in old @recordings { other.pup_id == pup.id or @recordings.has(other) }

  if not @can_set_recording(pup) { return }
  recording = Recording { pup_id: pup.id, weeks, start_hour }
  if @recordings.find_where(other => other.pup_id == pup.id) is some(index) {
    @recordings[index] = recording
  } else {
    @recordings.push(recording)
    @work_left -= 1
  }
}

pub fn Plan.remove_recording(edit self, pup_id: Int) {
  spec had_one = (old @recordings).any(recording => recording.pup_id == pup_id)
  claim every recording in @recordings { recording.pup_id != pup_id }

  // Its work comes back, and nothing else in the plan is touched.
  claim @work_left == old @work_left + if had_one { 1 } else { 0 }
  claim @ground == old @ground and @site == old @site and @starts_from(old @as_found, old @budget)
  claim every other in old @recordings { other.pup_id == pup_id or @recordings.has(other) }

  index = @recordings.find_where(recording => recording.pup_id == pup_id) else return
  _ = @recordings.remove(index)
  @work_left += 1
}
