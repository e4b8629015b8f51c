// The family's foraging grounds, and what has been built on them.
import json { Json }

// `richness` is the most food that a ground can hold, and `raids` is how many predators come by on
// a usual day.
pub table Ground | label: Str         | richness: Food | raids: Int {
  dunes          | "Red Dunes"        | 75             | 3
  riverbed       | "Dry Riverbed"     | 100            | 5
  grove          | "Camelthorn Grove" | 85             | 4
  pan            | "Salt Pan"         | 55             | 1
}

pub Ground is Json

pub type Food = Int where 0 <= it <= 100

// A ground is a row of patches that leads away from its burrow.
pub const patch_count = 7
pub type Patch = Int where 0 <= it < patch_count

pub const hours_in_day = 12

// The patch that the family digs in during each hour. It lingers where the digging is good.
pub fn Ground.route(self) -> [Patch; 12] {
  match self {
    :dunes => [0, 1, 2, 3, 4, 4, 5, 5, 6, 4, 2, 0]
    :riverbed => [0, 1, 1, 3, 5, 6, 6, 6, 5, 3, 2, 0]
    :grove => [0, 2, 2, 3, 3, 3, 4, 6, 6, 4, 2, 1]
    :pan => [0, 1, 3, 4, 5, 5, 6, 6, 5, 4, 1, 0]
  }
}

pub fn Ground.hours_at(self, patch: Patch) -> Int { @route().count(other => other == patch) }

pub const top_level = 2
pub type Level = Int where 0 <= it <= top_level

pub table Improvement | label: Str {
  bolt_holes          | "Bolt-holes"
  nursery             | "Nursery"
  chamber             | "Sleeping chamber"
}

pub data Burrow { bolt_holes: Level = 0, nursery: Level = 0, chamber: Level = 0 }

pub fn Burrow.level(self, improvement: Improvement) -> Level {
  match improvement {
    :bolt_holes => @bolt_holes
    :nursery => @nursery
    :chamber => @chamber
  }
}

pub fn Burrow.set_level(edit self, improvement: Improvement, level: Level) {
  match improvement {
    :bolt_holes => @bolt_holes = level
    :nursery => @nursery = level
    :chamber => @chamber = level
  }
}

// The state of one ground.
pub data Site { food: Food, burrow: Burrow = Burrow {}, stumps: List<Patch> = [] }
pub Site is Json

// No patch has more than one stump.
pub spec fn are_apart(stumps: [Patch]) -> Bool {
  every i, one in stumps {
    every j, other in stumps { i == j or one != other }
  }
}

// A stump overlooks its own patch and the one on each side. A lookout climbs the nearest.
pub fn Site.stump_over(self, patch: Patch) -> Patch? {
  claim (result is none) == not @stumps.any(stump => patch - 1 <= stump <= patch + 1)

  if @stumps.has(patch) { return patch }
  @stumps.first_where(stump => patch - 1 <= stump <= patch + 1)
}

pub fn Site.hours_overlooked(self, ground: Ground) -> Int {
  ground.route().count(patch => @stump_over(patch) is not none)
}

// How much has been built here, with each stump and each level counting as one piece of work.
pub fn Site.work_done(self) -> Int {
  @stumps.size + @burrow.bolt_holes + @burrow.nursery + @burrow.chamber
}
