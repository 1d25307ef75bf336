// The painted backdrops. Each fills the stage, and keeps its middle quiet for the puppets.
import ../rules/play { Scene }

pub view Backdrop(scene: Scene) {
  <g data-scene={scene.name}>
    match scene {
      :pond => <Pond/>
      :night => <Night/>
      :forest => <Forest/>
      :sea => <Sea/>
      :hills => <Hills/>
      :hall => <Hall/>
      :farm => <Farm/>
    }
  </g>
}

view Landscape(sky: Literal, far: Literal, near: Literal) {
  <rect width="800" height="460" fill={sky}/>
  <path fill={far} d="M0 290Q140 220 320 290T800 260V460H0Z"/>
  <path fill={near} d="M0 340Q200 380 420 335T800 345V460H0Z"/>
}

view Cloud(x: Int, y: Int) {
  <path
    fill="white"
    opacity="0.7"
    d="M{x} {y}a16 16 0 0 1 6-31a25 25 0 0 1 47-6a19 19 0 0 1 14 37z"
  />
}

view Pine(x: Int, y: Int, color: Literal) {
  <path
    fill={color}
    d="M{x} {y}h7v-22h42l-28-44h17l-26-42h13l-25-50l-25 50h13l-26 42h17l-28 44h42v22z"
  />
}

view Castle(x: Int, y: Int, color: Literal) {
  <g transform="translate({x} {y})">
    <path fill={color} d="M0 0v-70h24v26h9v-9h9v9h9v-9h9v9h8v-40h24V0H56v-16a10 10 0 0 0-20 0V0Z"/>
    <path fill="#b8475c" d="M-4-70l16-28l16 28zM64-84l16-28l16 28z"/>
  </g>
}

view Pond() {
  <Landscape sky="#8fcfd4" far="#63ab8e" near="#468f72"/>
  <Cloud x={130} y={135}/>
  <Castle x={650} y={312} color="#e9e0cf"/>
  <ellipse cx="400" cy="430" rx="370" ry="62" fill="#2f7391"/>
  for x in [150, 650] {
    <path fill="#7dc474" d="M{x} 414l27-6a30 11 0 1 0 2 9z"/>
  }
  for (x, y) in [(84, 330), (104, 350), (704, 345)] key x {
    <path stroke="#27604a" stroke-width="4" d="M{x} {y}V440"/>
    <rect x={x - 6} y={y} width="12" height="34" rx="6" fill="#6b4027"/>
  }
}

view Night() {
  <Landscape sky="#252c63" far="#333f7d" near="#1d2450"/>
  for star in 0..28 {
    <circle
      cx={60 + star * 197 % 690}
      cy={50 + star * star * 31 % 190}
      r={1 + star % 2}
      fill="#fff3c4"
    />
  }
  <path fill="#fff0b3" d="M180 82a46 46 0 1 0 38 70a40 40 0 0 1-38-70z"/>
  <Pine x={100} y={430} color="#11173a"/>
  <Pine x={705} y={420} color="#11173a"/>
}

view Forest() {
  <Landscape sky="#f0cf94" far="#93ad72" near="#4d7d52"/>
  for x in [130, 220, 590, 680] {
    <Pine x={x} y={310 + x % 40} color="#729c68"/>
  }
  <Pine x={95} y={430} color="#28553f"/>
  <Pine x={710} y={425} color="#28553f"/>
  <path fill="#fffaf0" d="M167 436v-22h12v22z"/>
  <path fill="#d1453b" d="M151 417a22 20 0 0 1 44 0z"/>
}

view Sea() {
  <rect width="800" height="460" fill="#f7c9a3"/>
  <circle cx="170" cy="135" r="38" fill="#fff0b3"/>
  <Cloud x={160} y={175}/>
  <path fill="#6b4027" d="M650 292h42v-76h4v76h44l-16 30h-60z"/>
  <path fill="#fffaf0" d="M689 220v64h-38zM699 226v58h34z"/>
  for row in 0..3 {
    <path
      fill="hsl(203 52% {54 - row * 11}%)"
      d="M{-row * 27} {305 + row * 46}{"q40 24 80 0".repeat(11)}V460H-60Z"
    />
  }
}

view Hills() {
  <Landscape sky="#e9a9a6" far="#946a9c" near="#5d4a80"/>
  <path fill="#946a9c" d="M20 290L160 110L300 290Z"/>
  <path fill="#fffaf0" d="M160 110l36 46l-22-7l-14 16l-14-16l-22 7z"/>
  <Cloud x={540} y={175}/>
  <Castle x={648} y={335} color="#41335e"/>
}

view Hall() {
  <rect width="800" height="460" fill="#54527a"/>
  <rect y="360" width="800" height="100" fill="#363354"/>
  <path fill="#7d2a48" d="M250 360h300l110 100H140Z"/>
  for x in [125, 595] {
    <path
      fill="#1f2550"
      stroke="#8583ab"
      stroke-width="6"
      d="M{x} 260v-110q0-42 40-62q40 20 40 62v110zm40 0v-170m-40 90h80"
    />
  }
  <path fill="white" opacity="0.8" d="M80 400v-50a26 26 0 0 1 52 0v50l-13-10l-13 10l-13-10z"/>
  for x in [98, 115] { <ellipse cx={x} cy="350" rx="3" ry="5" fill="#363354"/> }
}

view Farm() {
  <Landscape sky="#a3d3ee" far="#ddc06a" near="#6fa352"/>
  <circle cx="165" cy="125" r="34" fill="#ffe58a"/>
  <Cloud x={530} y={175}/>
  <path fill="#b8403a" d="M650 345v-64l46-36l46 36v64z"/>
  <path fill="none" stroke="#fffaf0" stroke-width="4" d="M676 343v-44h40v44zl40-44m-40 0l40 44"/>
  <path
    stroke="#8a5a38"
    stroke-width="9"
    d="M40 392h170M40 416h170M85 374v66M135 374v66M185 374v66"
  />
}
