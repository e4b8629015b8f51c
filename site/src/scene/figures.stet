// The meerkats. Each is drawn facing right, with its feet at the origin.
import ./layout { Pose }

pub view Figure(pose: Pose, is_pup: Bool) {
  // A pup is drawn smaller, but its head shrinks less than the rest of it.
  live head = if is_pup { 1.35 } else { 1.0 }

  <g class="figure {pose.name}" transform="scale({if is_pup { 0.62 } else { 1.05 }})">
    <ellipse class="shadow" rx={if pose == :stand { 18 } else { 30 }} ry="4"/>
    match pose {
      :stand => <Standing head={@head}/>
      :dig => <Digging head={@head}/>
      :walk | :run => <OnAllFours head={@head}/>
      :lounge => <Lounging head={@head}/>
      :cower | :sleep => <CurledUp head={@head} is_asleep={pose == :sleep}/>
    }
  </g>
}

view Head(size: F64, is_asleep: Bool = false) {
  <g transform="scale({size})">
    <path
      class="face"
      d="M-10 0C-10-8-3-10 2-9C7-8 9-5 12-2.5C15-1 17 .5 16.5 2.5C15 6 8 9 0 9C-6 9-10 6-10 0Z"
    />
    <path class="cream" d="M-4 8.4C5 10.5 15 6 16.5 2.5C10 4.5 2 1.5-4 8.4Z"/>
    <ellipse class="dark" cx="-8" cy="-1" rx="2.8" ry="3.8"/>
    <ellipse class="dark" cx="4" cy="-2.6" rx="4.3" ry="3.3" transform="rotate(16)"/>
    <circle class="dark" cx="16" cy="1.4" r="2"/>
    if is_asleep {
      <path class="lid" d="M2.5 -1.5q2 2 4.5 .5"/>
    } else {
      <circle cx="5.4" cy="-2.2" r="1.2" fill="#fff"/>
    }
  </g>
}

view Standing(head: F64) {
  <path class="tail" d="M-8-11Q-16-1-30-1"/>
  <path class="tail tip" d="M-29-1h-8"/>
  <path
    class="fur"
    d="M-9-2C-17-14-12-34-8-46C-7-54-6-60-5-65H7C8-56 11-50 11-40C12-28 15-14 9-2Z"
  />
  <path class="cream" d="M3-60H7C8-54 11-50 11-40C12-28 14-16 10-6C0-8-1-30 3-60Z"/>
  <path class="stripes" d="M-9-40l5 1M-11-33l6 1M-12-26l6 1M-13-19l6 1"/>
  <path class="leg" d="M-4-2H4M7-2h7M1-49Q10-45 10-35"/>
  <path class="paw" d="M10-36v4"/>
  <g transform="translate(1 -69)"><g class="scanning"><Head size={head}/></g></g>
}

view Digging(head: F64) {
  <path class="tail" d="M-22-29Q-34-34-35-48"/>
  <path class="tail tip" d="M-35-47q0-5 2-9"/>
  <path class="leg" d="M-12-18l3 9-3 8h6"/>
  <ellipse class="fur" cx="-3" cy="-21" rx="23" ry="11.5" transform="rotate(22 -3 -21)"/>
  <path class="stripes" d="M-16-35l-2 7M-9-34l-2 7M-2-32l-2 7M5-28l-2 6"/>
  <path class="leg" d="M-18-22l-3 11 1 10h6"/>
  <path class="leg scratching" d="M9-13l3 11"/>
  <g transform="translate(21 -13) rotate(35)"><Head size={head}/></g>
  <path class="spoil" d="M20 1q10-7 22 0Z"/>
  <g class="spray">
    <circle cx="2" cy="-4" r="1.8"/>
    <circle cx="-4" cy="-8" r="1.4"/>
    <circle cx="-8" cy="-3" r="1.6"/>
  </g>
}

view OnAllFours(head: F64) {
  <path class="tail" d="M-20-22Q-31-28-29-46"/>
  <path class="tail tip" d="M-29-45q1-5 3-9"/>
  <path class="leg striding late" d="M-12-15l1 13h4"/>
  <path class="leg striding" d="M15-15v13h4"/>
  <ellipse class="fur" cy="-20" rx="24" ry="10.5"/>
  <path class="stripes" d="M-14-28v6M-7-29v7M0-29v7M7-29v6"/>
  <path class="leg striding" d="M-17-16l-2 14h4"/>
  <path class="leg striding late" d="M10-14v12h4"/>
  <g transform="translate(25 -26)"><Head size={head}/></g>
}

view Lounging(head: F64) {
  <path class="tail" d="M-8-4Q-18-1-28-2"/>
  <path class="tail tip" d="M-27-2h-8"/>
  <path class="fur" d="M-12 0C-22-8-17-26-14-40H-1C2-30 16-20 14 0Z"/>
  <path class="cream" d="M-5-36H-1C3-28 15-20 13-3C0-2-6-18-5-36Z"/>
  <path class="stripes" d="M-16-24l5 1M-17-17l5 1M-17-10l5 1"/>
  <path class="leg" d="M2-3H20l2-5M-8-29Q-4-19 4-19"/>
  <g transform="translate(-6 -44) rotate(-8)"><Head size={head}/></g>
}

view CurledUp(head: F64, is_asleep: Bool) {
  <path class="fur" d="M-24 0C-28-26 14-28 18 0Z"/>
  <path class="stripes" d="M-15-16l3 6M-8-19l2 7M-1-19l1 7"/>
  <path class="tail" d="M-22-3Q-14 2-2 0"/>
  <path class="tail tip" d="M-3 0h8"/>
  <g transform="translate(17 -9) rotate(8)"><Head size={head} is_asleep={is_asleep}/></g>
}

// A head by itself, to go beside a name.
pub view Portrait() {
  <svg class="portrait" viewBox="-13 -14 33 28" aria-hidden="true"><Head size={1.0}/></svg>
}
