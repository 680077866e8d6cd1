// A neighbor's face. `mood` goes from 0, a full scowl, to 1, a full smile.
import ./neighbors { Extra, Hairdo, Neighbor }

const ink = "#3a1f0d"

// A part's place in a scowl, moved toward its place in a smile.
fn mix(scowling: F64, smiling: F64, mood: F64) -> F64 { scowling + (smiling - scowling) * mood }

// Every face is drawn looking right, and the style sheet mirrors the one on the right.
pub view Portrait(who: Neighbor, mood: F64) {
  <svg
    class="portrait"
    viewBox="0 0 120 120"
    aria-hidden="true"
    stroke-linecap="round"
    stroke-linejoin="round"
  >
    <path d="M14 122 C14 98 36 94 60 94 C84 94 106 98 106 122 Z" fill={who.clothes}/>
    <g transform="rotate({mix(-3.0, 5.0, mood)} 60 92)">
      <path d={hair_behind(who.hairdo)} fill={who.hair}/>
      <path d="M50 82 h20 v14 q-10 11 -20 0 Z" fill={who.skin}/>
      <path d="M50 82 h20 v14 q-10 11 -20 0 Z" fill="#0002"/>
      <path d="M32 54 a6 7 0 1 0 0 13 Z M88 54 a6 7 0 1 1 0 13 Z" fill={who.skin}/>
      <rect x="30" y="23" width="60" height="68" rx="29" fill={who.skin}/>
      <rect
        x="30"
        y="23"
        width="60"
        height="68"
        rx="29"
        fill="#e0301e"
        opacity={mix(0.2, 0.0, mood)}
      />
      <path
        d={hair_in_front(who.hairdo)}
        fill={if who.hairdo == :cap { who.clothes } else { who.hair }}
      />
      for x in [40, 81] {
        <ellipse cx={x} cy="68" rx="6" ry="4" fill="#f0524a" opacity={0.4 * mood}/>
      }
      <Trimmings who={who}/>
      <Expression mood={mood}/>
    </g>
  </svg>
}

view Expression(mood: F64) {
  live inner_brow = mix(53.0, 43.5, mood)
  live outer_brow = mix(44.5, 46.5, mood)
  live lip = mix(81.0, 75.0, mood)

  <g fill="none" stroke={ink} stroke-width="2.6">
    <path
      class="brows"
      d="M41 {@outer_brow} L56 {@inner_brow} M81 {@outer_brow} L66 {@inner_brow}"
      stroke-width="3.2"
    />
    <path d="M62 60 q5 6 -1 8" stroke="#0005" stroke-width="2"/>
    if mood > 0.95 {
      <path d="M44 58 q5 -7 10 0 M68 58 q5 -7 10 0"/>
      <path
        class="mouth"
        d="M50 75 h22 q-2 11 -11 11 t-11 -11 Z"
        fill="#8c2420"
        stroke-width="1.6"
      />
      <path d="M53 77 h16" stroke="#fff" stroke-width="2.4"/>
    } else {
      for x in [50, 74] {
        <ellipse cx={x} cy="57" rx="2.8" ry={mix(2.2, 4.0, mood)} fill={ink} stroke="none"/>
      }
      <path class="mouth" d="M52 {@lip} Q61 {mix(71.0, 85.0, mood)} 70 {@lip}"/>
    }
  </g>
}

view Trimmings(who: Neighbor) {
  match who.extra {
    :nothing => {}
    :glasses => <path
      d="M58 57 a9 8 0 1 0 0 .1 h6 a9 8 0 1 1 0 .1"
      fill="#fff4"
      stroke="#6b4a2e"
      stroke-width="1.6"
    />
    :mustache => <path
      d="M61 68 q-12 -3 -21 8 q13 3 21 -4 q8 7 21 4 q-9 -11 -21 -8 Z"
      fill={who.hair}
    />
    :beard => <path
      d="M30 60 q4 12 16 11 q15 -4 30 0 q10 1 14 -11 q3 40 -29 41 q-34 -1 -31 -41 Z"
      fill={who.hair}
    />
    :earrings => {
      for x in [28, 92] {
        <circle cx={x} cy="72" r="4.5" fill="none" stroke="#e8b021" stroke-width="2.2"/>
      }
    }
  }
}

table hair_behind(hairdo: Hairdo) -> Literal {
  :bun                    => "M47 18 a13 13 0 1 1 26 0 Z M26 56 a34 38 0 0 1 68 0 Z"
  :bob or :fringe         => "M22 84 q-4 -68 38 -68 t38 68 q-38 10 -76 0 Z"
  :curls                  => "M28 68 a12 12 0 0 1 -7 -21 a13 13 0 0 1 9 -22 a14 14 0 0 1 20 -12 a14 14 0 0 1 20 0 a14 14 0 0 1 20 12 a13 13 0 0 1 9 22 a12 12 0 0 1 -7 21 Z"
  :quiff or :bald or :cap => "M28 58 q-7 -14 4 -22 h56 q11 8 4 22 Z"
}

table hair_in_front(hairdo: Hairdo) -> Literal {
  :bun    => "M29 54 q-1 -34 31 -34 t31 34 q-8 -16 -31 -22 q-23 6 -31 22 Z"
  :bob    => "M28 60 q-3 -40 32 -40 t32 40 q-4 -18 -16 -28 q-16 12 -40 12 Z"
  :fringe => "M28 58 q-3 -38 32 -38 t32 38 l-6 -19 h-52 Z"
  :curls  => "M29 46 q2 -26 31 -26 t31 26 q-8 0 -10 -9 q-7 3 -11 -3 q-10 5 -20 0 q-4 6 -11 3 q-2 9 -10 9 Z"
  :quiff  => "M29 52 q-5 -32 22 -35 q22 -1 36 -7 q3 9 -2 15 q8 9 6 27 q-6 -8 -8 -17 q-24 6 -45 0 q-2 10 -9 17 Z"
  :bald   => "M29 54 q-1 -12 6 -19 q2 12 -6 19 Z M91 54 q1 -12 -6 -19 q-2 12 6 19 Z"
  :cap    => "M27 40 q-2 -25 33 -25 q28 0 32 18 q12 2 12 7 Z"
}
