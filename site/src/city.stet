// The picture in the window. Each landmark is drawn from the top left corner of its pane.
import ./mosaic { Shard }

pub view City() {
  <g stroke="#1a1420" stroke-width="1.5" stroke-linejoin="round" stroke-linecap="round">
    <Shards shards={mosaic.sky}/>
    <Shards shards={mosaic.sun}/>
    <Shards shards={mosaic.river}/>
    <g transform="translate({mosaic.sun_x} {mosaic.sun_y})"><Loaf/></g>
    <g transform="translate(16 240)"><Palms/></g>
    <g transform="translate(128 240)"><GreenDome/></g>
    <g transform="translate(240 240)"><Minaret/></g>
    <g transform="translate(16 408)"><Gate/></g>
    <g transform="translate(128 408)"><Bridge/></g>
    <g transform="translate(240 408)"><Ferry/></g>
  </g>
}

view Shards(shards: [Shard]) {
  for i, shard in shards key i {
    <path d={shard.outline} fill="hsl({shard.hue} {shard.saturation}% {shard.lightness}%)"/>
  }
}

// The heart of the sun is a round loaf, with a ring of sesame.
view Loaf() {
  <circle r="34" fill="#f4b24a"/>
  <circle r="26" fill="#fff6d6"/>
  for seed in 0..12 {
    <path d="M0 -28.5v-3" stroke="#fff6d6" stroke-width="2" transform="rotate({seed * 30})"/>
  }
}

view Lamp(x: Int, y: Int) {
  <path d="M{x - 4} {y}v-8q0 -4 4 -6q4 2 4 6v8Z" fill="#ffe98a"/>
}

view Palm(x: Int, y: Int) {
  <g transform="translate({x} {y})">
    <path d="M-2 0Q-8 40 -5 {160 - y}h8Q-2 40 2 0Z" fill="#a5622f"/>
    for i, angle in [150, 25, 185, -10, 222, -48, -92] key i {
      <path
        d="M0 0q16 -12 33 0q-16 4 -33 0Z"
        transform="rotate({angle}) scale(1 {if angle > 90 { -1 } else { 1 }})"
        fill="hsl({150 - i * 9} 58% {32 + i * 3}%)"
      />
    }
    <circle cy="3" r="4.5" fill="#f08a24"/>
  </g>
}

view Palms() {
  <Palm x={36} y={56}/>
  <Palm x={74} y={88}/>
  <path d="M0 160v-40h30v40Z" fill="#e9a95c"/>
  <path d="M40 136a16 16 0 0 1 32 0Z" fill="#fbeed0"/>
  <path d="M30 160v-24h50v24Z" fill="#d47a45"/>
  <path d="M80 160v-34h24v34Z" fill="#f2c879"/>
  <Lamp x={15} y={144}/>
  <Lamp x={92} y={150}/>
}

view GreenDome() {
  <path d="M52 38v-18" stroke-width="2.5"/>
  <circle cx="52" cy="24" r="4" fill="#ffd766"/>
  <path d="M22 96C6 64 38 52 52 34C66 52 98 64 82 96Z" fill="#168a63"/>
  <path d="M33 96C23 66 44 54 52 34C60 54 81 66 71 96Z" fill="#2fb881"/>
  <path d="M45 96C41 68 49 54 52 34C55 54 63 68 59 96Z" fill="#7fe0a8"/>
  <path d="M20 96h64v11h-64Z" fill="#2d62c4"/>
  for tile in 0..5 {
    <path d="M{22 + tile * 12} 101.5l6 -5l6 5l-6 5Z" fill="#fbeed0" stroke-width="1"/>
  }
  <path d="M0 160v-30h104v30Z" fill="#d47a45"/>
  <path d="M14 160v-53h76v53Z" fill="#f2c879"/>
  <path d="M39 160v-26q0 -12 13 -19q13 7 13 19v26Z" fill="#b5384c"/>
  <Lamp x={26} y={138}/>
  <Lamp x={78} y={138}/>
}

view Dove(x: Int, y: Int) {
  <path d="M{x} {y}q7 -5 12 2q5 -9 14 -7q-8 4 -11 14q-6 -8 -15 -9Z" fill="#fffaf0"/>
}

view Minaret() {
  <path d="M54 160l4 -92h18l4 92Z" fill="#f2c879"/>
  <path d="M57 88l20 -6v9l-20 6ZM56 112l22 -6v9l-22 6Z" fill="#2aa5b4"/>
  <path d="M59 62v-20h16v20Z" fill="#e9a95c"/>
  <path d="M58 42q-3 -10 9 -18q12 8 9 18Z" fill="#2aa5b4"/>
  <Lamp x={67} y={60}/>
  <path d="M51 60h32l-6 11h-20Z" fill="#b5384c"/>
  <path d="M0 160v-36h26v36Z" fill="#e9a95c"/>
  <path d="M26 160v-24h42v24Z" fill="#fbeed0"/>
  <path d="M68 160v-32h36v32Z" fill="#d47a45"/>
  <Lamp x={13} y={148}/>
  <Lamp x={87} y={151}/>
  <Dove x={10} y={58}/>
  <Dove x={20} y={88}/>
}

view Gate() {
  <path d="M0 98v-62h104v62Z" fill="#d47a45"/>
  <path d="M24 98v-84h9v6h7v-6h8v6h8v-6h8v6h7v-6h9v84Z" fill="#f2c879"/>
  <path d="M6 98l2 -72h16v72ZM98 98l-2 -72h-16v72Z" fill="#e9a95c"/>
  <path d="M31 98v-68h42v68Z" fill="#2d62c4"/>
  <path d="M37 98v-38q0 -14 15 -23q15 9 15 23v38Z" fill="#ffe98a"/>
  <path d="M52 37v61"/>
  <path d="M0 116v-18h104v18Z" fill="#3f9a5a"/>
  <path d="M24 116l13 -18h30l13 18Z" fill="#fbeed0"/>
  <Lamp x={16} y={56}/>
  <Lamp x={88} y={56}/>
}

view Bridge() {
  <path d="M0 50v-20h18v-8h16v14h14a11 11 0 0 1 22 0h12v-12h22v26Z" fill="#8f6fc4"/>
  for boat in 0..3 {
    <path d="M{1 + boat * 35} 66q16 12 32 0q-1 22 -16 22q-15 0 -16 -22Z" fill="#b5384c"/>
  }
  <path d="M0 66q52 -10 104 0v9q-52 -10 -104 0Z" fill="#f2c879"/>
  for x in [28, 70] {
    <path d="M{x - 7} 62l3 -19h8l3 19Z" fill="#fbeed0"/>
    <circle cx={x} cy="38" r="4.5" fill="#c98652"/>
    <ellipse cx={x} cy="30" rx="11" ry="3.5" fill="#f4b24a"/>
  }
}

view Ferry() {
  <path d="M0 50v-22h16v10h22v-6h30v6h18v-14h18v26Z" fill="#8f6fc4"/>
  <path d="M16 68L76 8q14 30 6 62Z" fill="#fffaf0"/>
  <path d="M38 69L76 8q-2 34 -16 61Z" fill="#f08a54"/>
  <path d="M12 72L80 4M54 70v12" stroke-width="2.5"/>
  <path d="M10 74q42 14 84 -2q-8 24 -42 24q-32 0 -42 -22Z" fill="#a5622f"/>
}
