// The sky and the sun, through the day.
import math { pi }
import ../rules/timeline { minutes_in_day }
import ./layout { width }

pub view Sky(minute: Int, is_night: Bool) {
  live progress = F64(minute) / F64(minutes_in_day)
  live sun_height = (@progress * pi).sin()

  // The warm colors of dawn and dusk fade out as the sun climbs.
  live glow = max(0.0, 1.0 - @sun_height * 2.2)

  <defs>
    <linearGradient id="noon" x2="0" y2="1">
      <stop stop-color="#6fb1d8"/>
      <stop offset="1" stop-color="#eaf0e2"/>
    </linearGradient>
    <linearGradient id="glow" x2="0" y2="1">
      <stop stop-color="#7d86b8"/>
      <stop offset="0.5" stop-color="#eeab92"/>
      <stop offset="1" stop-color="#ffdc96"/>
    </linearGradient>
    <linearGradient id="night" x2="0" y2="1">
      <stop stop-color="#1d2148"/>
      <stop offset="0.6" stop-color="#5a3e6e"/>
      <stop offset="1" stop-color="#d9785a"/>
    </linearGradient>
  </defs>
  <rect width={width} height="260" fill="url(#noon)"/>
  <rect width={width} height="260" fill="url(#glow)" opacity={@glow}/>
  <g class="sun" transform="translate({130.0 + 940.0 * @progress} {168.0 - 125.0 * @sun_height})">
    <circle r="62" opacity="0.18"/>
    <circle r="44" opacity="0.3"/>
    <circle r="29"/>
  </g>
  <g class="clouds" transform="translate({90.0 * @progress} 0)">
    <path d="M250 78h150m-115 -13h70M700 112h190m-130 -13h90M980 50h110m-80 -12h44"/>
  </g>
  <g class="night" class.fallen={is_night}>
    <rect width={width} height="260" fill="url(#night)"/>
    for i in 0..40 {
      <circle
        cx={i * 317 % 1190}
        cy={8 + i * i * 53 % 140}
        r={0.8 + 0.4 * F64(i % 3)}
        fill="#fff6dc"
      />
    }
    <path d="M880 44a24 24 0 1 0 25 33a20 20 0 0 1 -25 -33" fill="#fff3cf"/>
  </g>
}
