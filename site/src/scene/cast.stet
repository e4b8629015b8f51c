// The family in the picture, each member running to wherever its job takes it.
import ../rules/lessons { Prey }
import ./figures { Figure }
import ./layout { Pose, soil_line }
import ./staging { Mark, Walker }

// `pace` is how far a meerkat runs in a second.
pub view Cast(marks: List<Mark>, pace: F64) {
  var walkers = Map.of(marks, mark => (mark.id, Walker { at: mark.at }))

  live is_anyone_moving = marks.any(mark => @walkers.get(mark.id)?.at != mark.at)

  task move_walkers {
    run while @is_anyone_moving

    var last_frame = await Window.next_frame()
    loop {
      now = await Window.next_frame()
      distance = pace * min(now - last_frame, 250.0) / 1000.0
      last_frame = now
      @walkers = Map.of(marks, mark => {
        walker = @walkers.get(mark.id) else Walker { at: mark.at }
        (mark.id, walker.step(mark.at, distance))
      })
    }
  }

  for mark in marks.sorted_by(mark => mark.at.y.to_int_clamped(0, 1000)) {
    <Actor mark={mark} walker={@walkers.get(mark.id) else Walker { at: mark.at }}/>
  }
}

view Actor(mark: Mark, walker: Walker) {
  live has_arrived = walker.at == mark.at
  live faces_left = if @has_arrived { mark.faces_left } else { walker.faces_left }

  <g
    class="actor job-{mark.job?.name else "none"}"
    transform="translate({walker.at.x} {walker.at.y})"
    style.--offbeat="{mark.id % 7 * -710}ms"
  >
    if mark.has_loudspeaker { <Loudspeaker/> }
    <g transform="scale({if @faces_left { -1 } else { 1 }} 1)">
      <Figure pose={if @has_arrived { mark.pose } else { Pose.run }} is_pup={mark.is_pup}/>
      if mark.prey is some(prey) {
        <g transform="translate(54 -12)"><Scorpion prey={prey}/></g>
      }
      if mark.is_begging { <path class="begging" d="M19-35q8 0 11 7m-9-13q12 1 16 11"/> }
    </g>
    if mark.pose != :sleep {
      <text class="name" class.below={walker.at.y > soil_line} y={name_y(mark)}>{mark.name}</text>
    }
  </g>
}

// A lookout's name goes over its head and a sitter's over the nursery, where there's room.
fn name_y(mark: Mark) -> Int {
  match mark.job {
    some(:watch) => -92
    some(:babysit) => -64
    else => 16
  }
}

// It stands in the sand just behind its pup, clear of the teacher in front.
view Loudspeaker() {
  <g class="loudspeaker" transform="translate(30 -4)">
    <rect x="-9" y="-27" width="18" height="27" rx="3"/>
    <circle cy="-9" r="5.5"/>
    <circle cy="-21" r="2.5"/>
    <path d="M-6-32q6-5 12 0M-10-37q10-8 20 0"/>
  </g>
}

// A dead scorpion is gray and belly up, and only a live one has its sting.
pub view Scorpion(prey: Prey) {
  <g class="scorpion {prey.name}" transform="scale(1 {if prey == :dead { -1 } else { 1 }})">
    <ellipse rx="7" ry="3.4"/>
    <path d="M-4 2l-2 5M0 2v5M4 2l2 5M6-1l6-3 3 2M6 1l7 2 2-2"/>
    match prey {
      :dead => <path class="stinger" d="M-6 0h-9"/>
      :stingless => <path class="stinger" d="M-6 0q-6-1-6-8"/>
      :live => {
        <path class="stinger" d="M-6 0q-8-3-5-11 3-4 7-1"/>
        <path class="sting" d="M-5-15l7 6-8 0Z"/>
      }
    }
  </g>
}
