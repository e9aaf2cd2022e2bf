// A checkpoint: a shaft of sunlight, with dust turning in it, and the bright patch where it lands.

pub view SunlightPaint() {
  <linearGradient id="shaft" x1="0" y1="1" x2="0" y2="0">
    <stop offset="0" stop-color="#fff0a8" stop-opacity="0.42"/>
    <stop offset="1" stop-color="#fff8d8" stop-opacity="0"/>
  </linearGradient>
  <radialGradient id="glow">
    <stop offset="0" stop-color="#fffbe0"/>
    <stop offset="0.45" stop-color="#ffec9e" stop-opacity="0.6"/>
    <stop offset="1" stop-color="#ffec9e" stop-opacity="0"/>
  </radialGradient>
}

pub view Shaft(x: F64) {
  <g class="shaft" transform="translate({x} 0) skewX(12)">
    for half in [130, 92, 50] {
      <rect x={-half} y="-760" width={2 * half} height="762" fill="url(#shaft)"/>
    }
    for i in 0..12 {
      <circle
        class="mote"
        cx={i * 67 % 200 - 100}
        r={1.5 + F64(i % 3) * 0.6}
        style.animation-delay="{-470 * i}ms"
      />
    }
  </g>
}

pub view Patch(x: F64) {
  <ellipse cx={x} cy="8" rx="190" ry="26" fill="url(#glow)"/>
}

// A flash, for the moment when a part wakes.
pub view Burst(y: F64) {
  <g transform="translate(0 {y})"><circle class="burst" r="150" fill="url(#glow)"/></g>
}
