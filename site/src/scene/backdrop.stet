// Everything that stays where it is: the evening sky, the hills, the village, the mill and the
// pond.

const stars = [
  (310, 44), (402, 96), (488, 30), (716, 58), (842, 26), (930, 104), (1046, 48), (1150, 122),
]

pub view Backdrop() {
  <Sky/>
  <Hills/>
  <Village/>
  <Mill/>
  <Pond/>
}

view Sky() {
  <linearGradient id="sky" x2="0" y2="1">
    <stop offset="0" stop-color="#232c5c"/>
    <stop offset="0.4" stop-color="#5b5690"/>
    <stop offset="0.72" stop-color="#d98585"/>
    <stop offset="0.92" stop-color="#ffcd94"/>
  </linearGradient>
  <radialGradient id="glow">
    <stop offset="0" stop-color="#ffe9b0" stop-opacity="0.85"/>
    <stop offset="1" stop-color="#ffc978" stop-opacity="0"/>
  </radialGradient>
  <rect width="1200" height="520" fill="url(#sky)"/>
  for i, (x, y) in stars key i {
    <circle cx={x} cy={y} r="1.5" fill="#fff" opacity="0.7"/>
  }
  <circle cx="965" cy="400" r="170" fill="url(#glow)"/>
  <circle cx="965" cy="400" r="44" fill="#fff1c9"/>
  <path
    class="clouds"
    d="M 850 250 h 170 M 910 268 h 190 M 1060 330 h 110 M 820 344 h 90 M 270 352 h 120 M 310 370 h 110"
  />
}

view Hills() {
  <path
    fill="#9a6f8c"
    d="M 0 420 Q 160 360 340 418 T 700 410 T 980 428 Q 1100 392 1200 384 V 540 H 0 Z"
  />
  <path fill="#6a587f" d="M 0 450 Q 220 420 430 462 T 820 456 T 1200 440 V 540 H 0 Z"/>
  <path fill="#2f4a55" d="M 0 498 Q 300 486 600 502 T 1200 494 V 545 H 0 Z"/>
}

// Each building or tree is drawn standing on the origin, behind the landing that's named for it.
view Village() {
  <g transform="translate(170 502)">
    <path
      class="reeds"
      d="M -34 0 q 0 -18 -6 -28 M -28 0 v -36 M -22 0 q 0 -14 6 -24 M 26 0 v -26 M 32 0 q 0 -20 6 -32"
    />
    <path class="heron" d="M 0 0 v -22 M 4 -30 q 10 -6 4 -15 q -4 -9 5 -9 l 12 3"/>
    <path fill="#dfe3f0" d="M -16 -19 q 6 -18 22 -15 q 2 13 -22 15"/>
  </g>
  <g transform="translate(320 502)">
    <path class="trunk" d="M 0 0 q 4 -24 -2 -52"/>
    <path
      fill="#3f6a62"
      d="M -44 -22 q -4 -58 44 -58 t 44 58 l -9 -14 l -7 18 l -9 -22 l -9 12 l -10 -20 l -10 20 l -9 -12 l -9 22 l -7 -18 Z"
    />
    <path
      class="fronds"
      d="M -12 -72 q -22 10 -24 42 M -4 -68 q -14 10 -15 28 M 12 -72 q 22 10 24 42 M 5 -68 q 13 10 14 28"
    />
  </g>
  <g transform="translate(474 504)">
    <path class="wall" d="M -30 0 v -30 h 60 v 30 Z M -22 -40 v -18 h 8 v 18 Z"/>
    <path class="roof" d="M -36 -28 l 14 -20 h 44 l 14 20 Z"/>
    <path class="window" d="M -22 -21 h 24 v 13 h -24 Z M 11 0 v -20 h 11 v 20 Z"/>
  </g>
  for x in [692, 722, 752] {
    <g transform="translate({x} 507)">
      <path class="trunk" d="M 0 0 v -20"/>
      <circle cy="-32" r="17" fill="#3f6a62"/>
      <path class="apples" d="M -8 -30 h 0 M 3 -40 h 0 M 8 -26 h 0"/>
    </g>
  }
  <g transform="translate(880 508)">
    <path class="wall" d="M -36 0 v -62 h 22 v 32 h 52 v 30 Z"/>
    <path class="roof" d="M -39 -60 l 14 -42 l 14 42 Z M -14 -28 v -18 h 44 l 13 18 Z"/>
    <path
      class="window"
      d="M -29 -40 v -9 a 4 4 0 0 1 8 0 v 9 Z M -4 -8 v -10 a 4 4 0 0 1 8 0 v 10 Z M 16 -8 v -10 a 4 4 0 0 1 8 0 v 10 Z"
    />
  </g>
  <g transform="translate(1044 506)">
    <path class="wall" d="M -40 0 v -46 h 80 v 46 Z M 20 -60 v -20 h 9 v 20 Z"/>
    <path class="roof" d="M -47 -44 l 17 -25 h 60 l 17 25 Z"/>
    <path
      class="window"
      d="M -30 -38 h 11 v 11 h -11 Z M -5 -38 h 11 v 11 h -11 Z M 20 -38 h 11 v 11 h -11 Z M -30 -18 h 11 v 11 h -11 Z M -6 0 v -19 h 13 v 19 Z"
    />
  </g>
}

view Mill() {
  <path fill="#b99a88" d="M 0 540 V 140 H 112 V 330 H 0 Z"/>
  <path fill="#6d6476" d="M 0 545 V 330 H 116 L 102 545 Z"/>
  <path
    class="courses"
    d="M 0 365 h 60 m 14 0 h 30 M 20 400 h 88 M 0 470 h 40 m 16 0 h 46 M 14 505 h 70"
  />
  <path
    class="beams"
    d="M 110 140 V 330 H 0 M 0 276 H 110 M 56 276 V 330 M 0 330 L 56 276 L 110 330 M 0 146 H 110"
  />
  <path class="roof" d="M 0 44 H 44 L 142 150 H 0 Z"/>
  <path
    class="window"
    d="M 66 273 v -70 a 16 16 0 0 1 32 0 v 70 Z M 14 184 h 28 v 36 h -28 Z M 40 452 v -24 a 12 12 0 0 1 24 0 v 24 Z"
  />
  <path class="beams" d="M 110 280 H 232 M 112 350 L 196 282"/>
}

view Pond() {
  <linearGradient id="pond" x2="0" y2="1">
    <stop offset="0" stop-color="#8a7c9c"/>
    <stop offset="0.22" stop-color="#35567e"/>
    <stop offset="1" stop-color="#12233f"/>
  </linearGradient>
  <rect y="540" width="1200" height="220" fill="url(#pond)"/>
  <path
    class="glints"
    d="M 935 548 h 56 M 948 557 h 38 M 940 567 h 30 M 230 552 h 36 M 385 562 h 30 M 785 556 h 34"
  />
  <path
    fill="#1c3340"
    d="M 0 574 q 40 4 44 36 q 4 30 -44 44 Z M 1200 574 q -40 4 -44 36 q -4 30 44 44 Z"
  />
}
