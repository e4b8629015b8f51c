// The picture of the family on its ground.
import ../rules/day { Day }
import ../rules/land { Ground }
import ./burrow { Cutaway }
import ./cast { Cast }
import ./landscape { Landscape, Stump }
import ./layout { height, patch_x, stump_row, width }
import ./predators { Raider }
import ./sky { Sky }
import ./staging

pub view Scene(day: Day, is_night: Bool, pace: F64) {
  <svg
    class="scene ground-{day.ground.name}"
    class.close-up={not day.log.is_empty()}
    style.--focus="{staging.focus_x(day, is_night) * 100.0 / width}%"
    viewBox="0 0 {width} {height}"
    role="img"
    aria-label="The family at the {day.ground.label}"
  >
    <Sky minute={day.minute()} is_night={is_night}/>
    <Landscape ground={day.ground} food={day.site.food}/>
    for patch in day.site.stumps {
      <g class="stump" transform="translate({patch_x(patch)} {stump_row})"><Stump/></g>
    }
    <Cutaway burrow={day.site.burrow}/>
    <rect class="moonlight" class.shining={is_night} width={width} height={height}/>
    <Cast marks={staging.marks(day, is_night)} pace={pace}/>
    if day.scare() is some(raid) and not is_night {
      <Raider key={raid.minute} raid={raid} minute={day.minute()} target_x={staging.party_x(day)}/>
    }
  </svg>
}

// A glimpse of a ground's skyline.
pub view Thumbnail(ground: Ground) {
  <svg
    class="scene thumbnail ground-{ground.name}"
    viewBox="0 70 800 215"
    preserveAspectRatio="xMinYMid slice"
    aria-hidden="true"
  >
    <rect width={width} height={height} fill="#c4dfe6"/>
    <Landscape ground={ground} food={0}/>
  </svg>
}
