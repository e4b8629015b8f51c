// The land above ground. Each foraging ground has its own colors and its own skyline.
import ../rules/land { Food, Ground }
import ./layout { width }

pub view Landscape(ground: Ground, food: Food) {
  <path class="far" d="M0 205Q130 168 290 200T560 192T860 198T1200 178V270H0Z"/>
  match ground {
    :dunes => <Dunes/>
    :riverbed => <Riverbed/>
    :grove => <Grove/>
    :pan => <Pan/>
  }
  <path class="sand" d="M0 250Q300 236 600 246T1200 242V440H0Z"/>
  <path class="drift" d="M0 345Q260 305 560 335T1200 318V440H0Z"/>
  if ground == :riverbed or ground == :pan {
    <path
      class="cracks"
      d="M250 330l40 8 30-10 44 12m-44-12l6-18M620 385l36-8 40 10 28-12m-68 2l-8-16M930 320l42 10 36-8 40 12m-76-4l-4 18M60 300l38 6 30-9"
    />
  }

  // Grass is a sign of grubs, so it thins out as the ground is dug over.
  for i in 0..(6 + food / 3) {
    <path
      class="grass"
      transform="translate({(40 + i * 431) % 1190} {258 + i * 67 % 165})"
      d="M0 0q-3-10-10-15M1 0q-1-12-3-21M3 0q2-12 7-19M5 0q4-7 11-10"
    />
  }
}

view Dunes() {
  <path
    class="hill"
    d="M0 225Q120 215 230 158Q330 215 520 228Q760 222 930 150Q1040 205 1200 212V270H0Z"
  />
  <path
    class="shade"
    d="M230 158Q330 215 520 228L330 262Q240 225 230 158M930 150Q1040 205 1200 212V262H1010Q945 215 930 150"
  />
  <Tree x={90.0} size={0.75}/>
  <Tree x={660.0} size={0.4}/>
}

view Riverbed() {
  <path class="hill" d="M0 214Q200 196 420 216T820 212T1200 206V270H0Z"/>
  for i in 0..12 {
    <ellipse class="leaves" cx={30 + i * 107} cy="238" rx={30 + i * 13 % 22} ry={14 + i * 7 % 13}/>
  }
  <Tree x={150.0} size={1.05}/>
  <Tree x={1010.0} size={0.6}/>
}

view Grove() {
  <path class="hill" d="M0 222Q260 200 520 220T1200 214V270H0Z"/>
  <Tree x={430.0} size={0.55}/>
  <Tree x={680.0} size={0.8}/>
  <Tree x={910.0} size={0.5}/>
  <Tree x={120.0} size={1.35}/>
  <Tree x={1150.0} size={1.1}/>
}

view Pan() {
  <rect class="hill" y="218" width={width} height="50"/>
  <path class="mirage" d="M120 228h260m120 6h330m110-7h200"/>
  <path class="wood" d="M110 252l4-46-22-30m22 30l18-22 4-24m-4 24l20-6m-60-2l-16-2m16 2l2-20"/>
}

// A camelthorn, with its flat crown.
view Tree(x: F64, size: F64) {
  <g transform="translate({x} 252) scale({size})">
    <path class="wood" d="M0 0Q4-30-2-52L-40-92M-2-52L6-100M0-44Q24-62 46-92"/>
    <path
      class="leaves"
      d="M-92-90Q-88-110-58-111Q-42-132-10-126Q18-138 42-120Q80-120 94-94Q60-84 24-91Q-30-82-92-90"
    />
  </g>
}

// A stump is drawn from the middle of its foot.
pub view Stump() {
  <ellipse class="shadow" rx="30" ry="5"/>
  <path class="bark" d="M-26 2Q-15-6-15-24L-27-38-22-42-15-35-14-56H15Q13-10 27 2Z"/>
  <path class="grain" d="M-6-48q2 22-4 44M6-46q-2 20 4 38"/>
  <ellipse class="rings" cy="-56" rx="14.5" ry="4"/>
}
