// The winter's storm, drawn where it struck and as wide as it was strong.
import ../rules/weather { Storm }
import ./scene { golden_angle }

pub view StormShadow(storm: Storm) {
  <radialGradient id="storm-shade">
    <stop offset="0" stop-color="#14264d" stop-opacity={F64(storm.force) / 200.0}/>
    <stop offset="1" stop-color="#14264d" stop-opacity="0"/>
  </radialGradient>
  <circle class="storm" cx={storm.x} cy={storm.y} r={storm.force * 4} fill="url(#storm-shade)"/>
}

pub view Snowfall(storm: Storm) {
  <g class="storm">
    for i in 0..storm.force {
      distance = (F64(i) * F64(storm.force)).sqrt() * 2.8
      angle = F64(i) * golden_angle
      <circle
        class="flake"
        cx={(F64(storm.x) + distance * angle.cos()).round()}
        cy={(F64(storm.y) + distance * angle.sin()).round()}
        r={2 + i % 2}
        style.animation-delay="{-(i * 137 % 2400)}ms"
      />
    }
  </g>
}
