// A roundel of glass with a baker's likeness.
import ./bakers { Baker }

type Headwear = turban | scarf | cap

data Likeness {
  sky: Literal,
  robe: Literal,
  skin: Literal,
  cloth: Literal,
  headwear: Headwear,
  hair: Literal,
}

fn likeness(baker: Baker) -> Likeness {
  match baker {
    :yusuf => Likeness {
      sky: "#2aa5b4",
      robe: "#c9552f",
      skin: "#dba06c",
      cloth: "#fbeed0",
      headwear: :turban,
      hair: "#4a2f26",
    }
    :maryam => Likeness {
      sky: "#f2b84e",
      robe: "#2d62c4",
      skin: "#e2ac7e",
      cloth: "#b5384c",
      headwear: :scarf,
      hair: "#35242a",
    }
    :zaynab => Likeness {
      sky: "#8f6fc4",
      robe: "#2fb881",
      skin: "#c98652",
      cloth: "#ffd766",
      headwear: :scarf,
      hair: "#35242a",
    }
    :ishaq => Likeness {
      sky: "#3f9a5a",
      robe: "#7a55a8",
      skin: "#dba678",
      cloth: "#f2b84e",
      headwear: :turban,
      hair: "#f4f0e8",
    }
    :farrukh => Likeness {
      sky: "#e0718a",
      robe: "#168a63",
      skin: "#e6b684",
      cloth: "#2d62c4",
      headwear: :cap,
      hair: "#35242a",
    }
    :dawud => Likeness {
      sky: "#5b8fe0",
      robe: "#8a7a4a",
      skin: "#a0653c",
      cloth: "#b5384c",
      headwear: :turban,
      hair: "#a7a2a4",
    }
    :umm_khalil => Likeness {
      sky: "#f08a54",
      robe: "#2a8596",
      skin: "#c98e60",
      cloth: "#fbeed0",
      headwear: :scarf,
      hair: "#b9b4ba",
    }
  }
}

pub view Portrait(baker: Baker) {
  live look = likeness(baker)

  <svg class="portrait" viewBox="0 0 100 100" aria-hidden="true">
    <g
      stroke="#1a1420"
      stroke-width="1.5"
      stroke-linejoin="round"
      stroke-linecap="round"
      fill="none"
    >
      <circle cx="50" cy="50" r="48" fill={@look.sky}/>
      for ray in 0..6 {
        <path
          d="M50 50V2a48 48 0 0 1 24 6.4Z"
          fill="#ffffff30"
          transform="rotate({ray * 60 + 15} 50 50)"
        />
      }
      <path d="M16 84q10 -15 34 -16q24 1 34 16a48 48 0 0 1 -68 0Z" fill={@look.robe}/>
      if @look.headwear == :scarf { <Veiled look={@look}/> } else { <Bearded look={@look}/> }
      <path d="M39 47q3.5 2.6 7 0M54 47q3.5 2.6 7 0M50 48l-1.6 7h3" stroke-width="1.3"/>
      <circle cx="50" cy="50" r="48" stroke="#c9973f" stroke-width="3"/>
    </g>
  </svg>
}

view Veiled(look: Likeness) {
  <path
    d="M50 18c-20 0 -25 18 -24 34q0 14 -5 24q29 24 58 0q-5 -10 -5 -24c1 -16 -4 -34 -24 -34Z"
    fill={look.cloth}
  />
  <path d="M28 62q16 22 43 6M30 80q14 2 24 -5"/>
  <ellipse cx="50" cy="49" rx="16" ry="19" fill={look.skin}/>
  <path
    d="M34.5 44q2 -14 15.5 -14q13.5 0 15.5 14q-10 -2 -15.5 -9q-5.5 7 -15.5 9Z"
    fill={look.hair}
  />
  <path d="M45.5 60q4.5 3 9 0" stroke="#7c2432"/>
}

view Bearded(look: Likeness) {
  <ellipse cx="50" cy="49" rx="17" ry="20" fill={look.skin}/>
  <path d="M33 50q4 10 9 9q8 -4 16 0q5 1 9 -9q2 24 -17 32q-19 -8 -17 -32Z" fill={look.hair}/>
  <path d="M45 62h10q-5 6 -10 0Z" fill={look.skin} stroke-width="1"/>
  if look.headwear == :cap {
    <path d="M33 39q2 -18 17 -27q15 9 17 27Z" fill={look.cloth}/>
    <path d="M32 41v-8q18 -5 36 0v8q-18 -5 -36 0Z" fill="#ffd766"/>
  } else {
    <path d="M32 45c-14 -16 2 -30 18 -30s32 14 18 30q-8 -7 -18 -9q-10 2 -18 9Z" fill={look.cloth}/>
    <path d="M50 36q10 -7 21 -8M28 35q14 -13 35 -17M50 36l-9 -10"/>
  }
}
