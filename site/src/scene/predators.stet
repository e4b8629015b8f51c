// The predators, each drawn facing left, and the way that each comes and goes.
import math { pi }
import ../rules/events { Raid, scare_minutes }
import ./layout { Point, door }

// `target_x` is the middle of the foraging party.
pub view Raider(raid: Raid, minute: Int, target_x: F64) {
  live progress = (F64(minute - raid.minute) + 0.5) / F64(scare_minutes)
  live at = position(raid, @progress, target_x)
  live is_leaving = raid.predator != :eagle and @progress > 0.5

  <g
    class="raider {raid.predator.name}"
    style.translate="{@at.x}px {@at.y}px"
    style.opacity={min(1.0, 5.0 * (1.0 - @progress))}
  >
    <g transform="scale({if @is_leaving { -1 } else { 1 }} 1)">
      match raid.predator {
        :eagle => <Eagle/>
        :jackal => <Jackal/>
        :cobra => <Cobra/>
      }
    </g>
  </g>
}

// A predator that has been seen keeps its distance, and one that hasn't gets right in among them.
fn position(raid: Raid, progress: F64, target_x: F64) -> Point {
  reach = if raid.is_foiled() { 0.5 } else { 1.0 }
  nearness = (progress * pi).sin() * reach
  match raid.predator {
    :eagle => Point { x: target_x + 300.0 - 600.0 * progress, y: 90.0 + 200.0 * nearness }
    :jackal => Point { x: target_x + 420.0 - 330.0 * nearness, y: 300.0 }
    :cobra => Point { x: door.x + 150.0 - 110.0 * nearness, y: door.y - 2.0 }
  }
}

view Eagle() {
  <path class="far-wing" d="M-12-4Q-30-40-66-52l6 12-10-2 9 12-9 0 14 12Q-30 0-6 6Z"/>
  <path class="plumage" d="M-30 2Q-8-12 24-2l30-6-2 10 4 9-32-3Q-8 20-30 2Z"/>
  <path class="plumage" d="M-12-2Q0-48 58-66l-7 12 13-2-11 13 12 1-14 10 8 4Q28-16 16 2Z"/>
  <path class="breast" d="M-22 6Q-4 18 18 9Q-2 8-22 6Z"/>
  <circle class="plumage" cx="-30" cy="2" r="9"/>
  <path class="beak" d="M-37-2q-12 2-10 11l10-3Z"/>
  <circle class="beak" cx="-32" r="1.8"/>
  <path class="talons" d="M2 13l-7 13-6 1M10 12l-6 13-5 2"/>
}

view Jackal() {
  <path class="limbs" d="M-22-36l-12 18-2 18M-14-34l4 17-3 17M26-38l-5 20-6 18M32-40l12 18 4 22"/>
  <path class="saddle" d="M36-52Q66-52 76-24Q50-26 36-42Z"/>
  <path class="coat" d="M-36-62Q-20-56 0-56Q40-62 42-42Q38-28 14-33Q-30-22-40-46Z"/>
  <path class="saddle" d="M-24-58Q0-56 18-58Q40-58 41-45Q4-40-24-58Z"/>
  <path class="coat" d="M-30-54l1-32-11 15-7-17-5 22-20 12q0 6 10 7l22 3Z"/>
  <circle class="saddle" cx="-71" cy="-53" r="2.8"/>
  <circle class="saddle" cx="-51" cy="-60" r="2"/>
}

view Cobra() {
  <path class="coils" d="M78-4Q60-16 46-5T14-5Q-2-4 2-20T0-48"/>
  <ellipse class="hood" cx="2" cy="-44" rx="11" ry="18"/>
  <ellipse class="hood" cx="-7" cy="-60" rx="12" ry="6.5"/>
  <path class="tongue" d="M-19-59h-7l-4-3m4 3l-4 3"/>
  <circle class="saddle" cx="-11" cy="-62" r="1.7"/>
}
