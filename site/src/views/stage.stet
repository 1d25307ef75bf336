// The toy theater.
import ../rules/play { Scene }
import ./puppets { Hand }
import ./scenery { Backdrop }

pub view Stage(scene: Scene) {
  <svg class="stage" viewBox="0 0 800 440" role="img" aria-label="Five finger puppets on a stage">
    <Backdrop scene={scene}/>
    <Hand/>
    <Curtain/>
    <g transform="translate(800 0) scale(-1 1)"><Curtain/></g>
    <path class="valance" d="M-5-5V20H0{"q50 36 100 0".repeat(8)}h5V-5Z"/>
  </svg>
}

view Curtain() {
  <path class="curtain" d="M0 0H122Q112 190 40 292Q66 360 68 440H0Z"/>
  <path
    class="folds"
    d="M90 20Q84 180 28 288M56 20Q54 170 18 288M22 20Q24 170 8 288M26 304Q44 370 44 440M12 304Q20 370 18 440"
  />
  <path class="cord" d="M-4 288Q20 302 42 292"/>
}
