// The country between the valleys. Its colors follow the season, and are set in steppe_map.css.

pub const width = 1015
pub const height = 620

// Each is an x, a y and a size.
const far_peaks = [
  (20, 78, 62), (120, 66, 52), (215, 74, 64), (395, 66, 50), (500, 70, 60), (690, 70, 62),
  (790, 62, 52), (880, 76, 66), (985, 80, 62),
]

const near_peaks = [
  (64, 104, 44), (268, 108, 46), (318, 120, 62), (565, 104, 40), (618, 126, 66), (668, 104, 36),
  (915, 134, 56), (975, 176, 70), (945, 232, 38), (995, 282, 46), (706, 352, 30), (742, 362, 22),
]

const larches = [
  (18, 150), (34, 132), (14, 282), (36, 304), (20, 326), (58, 326), (82, 340), (44, 348),
  (108, 336), (22, 372), (66, 366), (290, 290), (308, 306), (276, 314),
  (622, 262), (604, 286),
]

const mesas = [(62, 470, 46), (84, 560, 38), (30, 536, 30), (150, 602, 26)]
const dunes = [(720, 590), (780, 606), (930, 596), (975, 566), (960, 350), (900, 342), (985, 385)]

const tufts = [
  (170, 342), (235, 338), (330, 352), (640, 322), (810, 338), (390, 590), (300, 600),
  (560, 596), (650, 584), (140, 388), (420, 400), (712, 420),
]

const river =
  "M 606 120 C 640 200 560 280 520 318 S 400 340 404 420 S 440 540 400 630 S 380 700 390 740"

const stream = "M 706 352 C 690 420 730 470 700 530 S 520 570 416 560"

pub view Landscape() {
  <g aria-hidden="true">
    <rect class="ground" width={width} height={height}/>
    <rect class="sky" width={width} height="70"/>
    for i, (x, y, size) in far_peaks key i { <Peak x={x} y={y} size={size} is_far={true}/> }
    <path class="ground" d="M0 66Q130 54 260 64T520 62 780 58 1015 66V120H0z"/>
    <path class="river" d={river}/>
    <path class="river stream" d={stream}/>
    <path class="lake" d="M430 322c10-18 60-20 96-18s56 12 30 26-50 8-76 12-58-2-50-20z"/>
    for i, (x, y, size) in near_peaks key i { <Peak x={x} y={y} size={size} is_far={false}/> }
    for i, (x, y) in larches key i {
      <path
        class="larch"
        d="M{x} {y}m-1.5 0v-4h-8l6-9h-4l5-8h-2.5l5-10 5 10h-2.5l5 8h-4l6 9h-8v4z"
      />
    }
    for i, (x, y, size) in mesas key i {
      <g transform="translate({x} {y}) scale({F64(size) / 40.0})">
        <path class="mesa" d="M-44 0l14-12 5-22h26l3 9h16l6 15 16 10z"/>
        <path class="shade" d="M-6-34h7l3 9h16l6 15 16 10H6L-2-16z"/>
      </g>
    }
    for i, (x, y) in dunes key i {
      <path class="dune" d="M{x} {y}m-34 0q22-22 38-14t30 14q-34-7-68 0z"/>
    }
    for i, (x, y) in tufts key i {
      <path class="tuft" d="M{x} {y}l-4-6m4 6v-9m0 9l4-6m12 8l-2-5m2 5l2-6"/>
    }
  </g>
}

view Peak(x: Int, y: Int, size: Int, is_far: Bool) {
  <g class.far={is_far} transform="translate({x} {y}) scale({F64(size) / 60.0})">
    <path class="rock" d="M-66 0l30-34 9 5L0-60l22 27 8-4L66 0z"/>
    <path class="snow" d="M0-60l16 20-8-3-5 9-8-9-13 4z"/>
    <path class="shade" d="M0-60l22 27 8-4L66 0H14L2-22l5-14z"/>
  </g>
}
