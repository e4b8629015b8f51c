// The cutaway of the burrow, which grows as it's improved.
import ../rules/land { Burrow, Level }
import ./layout { Point, chamber, door, height, nursery, soil_line, width }

// The places where bolt-holes come up. Each level opens two more.
const bolt_holes: List<F64> = [520.0, 720.0, 920.0, 1110.0]

pub view Cutaway(burrow: Burrow) {
  <path class="mound" d="M20 {soil_line}Q70 372 150 370T290 {soil_line}Z"/>
  <rect class="soil" y={soil_line} width={width} height={height - soil_line}/>
  <path class="strata" d="M0 478Q300 462 600 480T1200 470V560H0Z"/>
  <path class="strata" d="M0 532Q340 516 700 534T1200 522V560H0Z"/>
  for i in 0..26 {
    <ellipse class="pebble" cx={i * 263 % 1200} cy={446 + i * 41 % 105} rx={3 + i % 4} ry="2.5"/>
  }
  <path class="hollow" d="M{door.x - 25.0} {soil_line + 1.0}a25 34 0 0 1 50 0Z"/>
  <path class="tunnel" d="M{door.x} {soil_line}L{nursery.x} {nursery.y - 30.0}"/>
  <path class="tunnel" d="M{door.x} {soil_line + 8.0}L{chamber.x} {chamber.y - 22.0}"/>
  for i in 0..2 * burrow.bolt_holes {
    <BoltHole from={if i == 0 { chamber.x } else { bolt_holes[i - 1] - 40.0 }} to={bolt_holes[i]}/>
  }
  <Room floor={nursery} half_width={66.0} level={burrow.nursery} name="Nursery"/>
  <Room floor={chamber} half_width={92.0} level={burrow.chamber} name="Sleeping chamber"/>
}

view BoltHole(from: F64, to: F64) {
  <g class="bolt-hole">
    <path
      class="tunnel narrow"
      d="M{from} 505Q{(from + to) / 2.0} 524 {to - 40.0} 505T{to} {soil_line + 10.0}"
    />
    <ellipse class="hollow" cx={to} cy={soil_line + 4.0} rx="19" ry="6"/>
  </g>
}

// A room gets wider with each level, and gains first bedding and then a lining of stones.
view Room(floor: Point, half_width: F64, level: Level, name: Str) {
  live reach = half_width + 10.0 * F64(level)
  live rise = 58.0 + 5.0 * F64(level)

  <g transform="translate({floor.x} {floor.y})">
    <path
      class="hollow"
      class.lined={level == 2}
      d="M{-@reach} -6C{-@reach} {-@rise * 1.3} {@reach} {-@rise * 1.3} {@reach} -6Q{@reach} 4 0 4T{-@reach} -6Z"
    />
    if level > 0 {
      <path class="bedding" d="M{14.0 - @reach} -3Q0 3 {@reach - 14.0} -3"/>
    }
    <text y="20">{name}</text>
  </g>
}
