// The picture of the family on its ground.
import ../rules/day { Day }
import ./burrow { Cutaway }
import ./figures { Figure, Pose }
import ./landscape { Landscape, Stump }
import ./layout { height, patch_x, stump_row, width }
import ./sky { Sky }

pub view Scene(day: Day) {
  <svg
    class="scene ground-{day.ground.name}"
    viewBox="0 0 {width} {height}"
    role="img"
    aria-label="The family at the {day.ground.label}"
  >
    <Sky minute={day.minute()} is_night={false}/>
    <Landscape ground={day.ground} food={day.site.food}/>
    for patch in day.site.stumps {
      <g class="stump" transform="translate({patch_x(patch)} {stump_row})"><Stump/></g>
    }
    <Cutaway burrow={day.site.burrow}/>
    for i, pose in Pose.all key i {
      <g transform="translate({patch_x(i)} 370)"><Figure pose={pose} is_pup={false}/></g>
      <g transform="translate({patch_x(i)} 415)"><Figure pose={pose} is_pup={true}/></g>
    }
  </svg>
}
