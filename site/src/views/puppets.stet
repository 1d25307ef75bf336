// The puppeteer's hand, and the five puppets on it.
import ../rules/division { Puppet }
import ../state/director

// Where the hem of a puppet sits on the stage, and how far its finger leans, in degrees.
data Pose { x: Int, y: Int, lean: Int }

table pose_of(puppet: Puppet) -> Pose {
  :mouse => Pose { x: 246, y: 366, lean: -29 }
  :fox   => Pose { x: 316, y: 326, lean: -13 }
  :king  => Pose { x: 400, y: 312, lean: 0 }
  :owl   => Pose { x: 484, y: 326, lean: 13 }
  :frog  => Pose { x: 566, y: 388, lean: 36 }
}

pub view Hand() {
  for puppet in Puppet.all {
    <OnFinger puppet={puppet}>
      <rect class="glove" x="-25" y="-50" width="50" height="170" rx="25"/>
      <Target class="dipped" puppet={puppet}></Target>
    </OnFinger>
  }
  <path class="glove" d="M280 430L286 394Q390 345 490 384Q492 428 526 404L510 460H290Z"/>
  <path class="seam" d="M358 398l8 36M400 392v42M442 398l-8 36"/>
  for puppet in Puppet.all {
    <OnFinger puppet={puppet}>
      nods = director.nods.get(puppet) else 0
      <Target class="puppet of-{puppet.name}" puppet={puppet}>
        <g class="figure" class.bowing={director.is_curtain_call}>
          <g key={nods} class.nodding={nods > 0}>
            <Figure puppet={puppet}/>
            <text class="key-number" y="-26">"{puppet.number}"</text>
          </g>
        </g>
      </Target>
    </OnFinger>
  }
}

// A nod moves a figure and replaces it, which would lose a press. So presses go to unseen copies
// that keep still: one where the puppet stands, and further back, one that covers its nod.
// state/controls.stet reads `data-puppet`, for drops and overlapping fingers.
view Target(puppet: Puppet, children: view(), ...g) {
  // The keyboard and screen readers use the five buttons below the stage instead.
  <g role="presentation" data-puppet={puppet.name} on.click={director.tap(puppet)} ...>
    children()
    <g class="unseen"><Figure puppet={puppet}/></g>
  </g>
}

view OnFinger(puppet: Puppet, children: view()) {
  pose = pose_of(puppet)

  <g transform="translate({pose.x} {pose.y}) rotate({pose.lean})">children()</g>
}

// A puppet is drawn upward from the middle of its hem.
view Figure(puppet: Puppet) {
  <path class="arms" d="M-26-58l-17 17M26-58l17 17"/>
  <path class="felt edged" d="M-33 0Q0 9 33 0L29-84H-29Z"/>
  <path class="stitches" d="M-27-6Q0 1 27-6"/>
  <circle class="cream" cy="-34" r="17"/>
  <g transform="translate(0 -102)"><Head puppet={puppet}/></g>
}

pub view Portrait(puppet: Puppet) {
  <svg class="portrait of-{puppet.name}" viewBox="-56 -68 112 116" aria-hidden="true">
    <Head puppet={puppet}/>
  </svg>
}

view Head(puppet: Puppet) {
  match puppet {
    :mouse => <Mouse/>
    :fox => <Fox/>
    :king => <King/>
    :owl => <Owl/>
    :frog => <Frog/>
  }
}

view Eyes(apart: Int, y: Int, radius: Int = 5) {
  <g class="eyes">
    for x in [-apart, apart] {
      <circle class="ink" cx={x} cy={y} r={radius}/>
      <circle fill="white" cx={x + 2} cy={y - 2} r="1.6"/>
    }
  </g>
}

view Mouth(y: Int, width: Int) {
  <path class="mouth" d="M{-width / 2} {y}q{width / 2} {8 + width / 4} {width} 0z"/>
}

view Mouse() {
  for x in [-30, 30] {
    <circle class="edged" fill="#d9d0d8" cx={x} cy="-28" r="22"/>
    <circle class="felt" cx={x} cy="-28" r="14"/>
  }
  <ellipse class="edged" fill="#d9d0d8" cy="4" rx="35" ry="32"/>
  <Eyes apart={13} y={-2}/>
  <path class="whiskers" d="M-14 12l-30-5M-14 16l-29 6M14 12l30-5M14 16l29 6"/>
  <ellipse fill="#e0628f" cy="11" rx="6" ry="4.5"/>
  <Mouth y={20} width={14}/>
}

view Fox() {
  <path class="felt edged" d="M-35-8L-37-56L-8-32H8L37-56L35-8L45 10Q22 36 0 38Q-22 36-45 10Z"/>
  <path fill="#7a3b1d" d="M-30-22L-31-43L-16-30ZM30-22L31-43L16-30Z"/>
  <path class="cream" d="M-42 10Q-14-2 0 16Q14-2 42 10Q21 34 0 36Q-21 34-42 10Z"/>
  <Eyes apart={16} y={-6}/>
  <ellipse class="ink" cy="14" rx="6.5" ry="5"/>
  <Mouth y={23} width={16}/>
}

view King() {
  <circle class="edged" fill="#edb98f" r="35"/>
  <path class="cream edged" d="M-35 0Q-24 14 0 10Q24 14 35 0Q38 36 0 46Q-38 36-35 0Z"/>
  <path class="edged" fill="#f6c945" d="M-32-20L-38-58L-17-41L0-65L17-41L38-58L32-20Q0-28-32-20Z"/>
  <circle fill="#c42a48" cy="-37" r="5"/>
  <Eyes apart={14} y={-8}/>
  <ellipse fill="#dc8670" cy="6" rx="7.5" ry="6.5"/>
  <Mouth y={20} width={20}/>
}

view Owl() {
  <path class="felt edged" d="M-36-48L-16-33Q0-37 16-33L36-48Q46 34 0 37Q-46 34-36-48Z"/>
  for x in [-16, 16] {
    <circle class="cream" cx={x} cy="-4" r="17"/>
    <circle fill="#f6c945" cx={x} cy="-4" r="11"/>
  }
  <Eyes apart={16} y={-4} radius={7}/>
  <Mouth y={16} width={12}/>
  <path fill="#ec8426" d="M-8 11Q0 4 8 11L0 24Z"/>
}

view Frog() {
  <path
    class="felt edged"
    d="M-36-12A17 17 0 1 1-5-25H5A17 17 0 1 1 36-12C56 16 32 36 0 36C-32 36-56 16-36-12Z"
  />
  for x in [-22, 22] {
    <circle class="cream" cx={x} cy="-22" r="11"/>
    <circle fill="#f5a3a0" cx={x * 3 / 2} cy="7" r="5"/>
  }
  <Eyes apart={22} y={-22} radius={6}/>
  <Mouth y={9} width={46}/>
}
