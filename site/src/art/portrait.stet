// A photograph of the two of them, taken afterward.
import ../rules/mood { Mood }
import ./ines { Ines }
import ./rat { Rat }

pub view Portrait(feeling: Mood, is_doctor: Bool, is_adopted: Bool, girth: F64) {
  <svg class="drawing" viewBox="0 0 340 250" role="img" aria-label="A photograph of Ines and you">
    <rect
      width="340"
      height="250"
      fill={if is_adopted { "#f6cfb4" } else { "#cfe0d2" }}
      stroke="none"
    />
    <g transform="translate(226 116)">
      <Ines feeling={feeling} pose={:standing}/>
      if is_doctor { <Cap/> }
    </g>
    if is_adopted {
      <path d="M112 207 h-34 l-14-9 q-10-1 -6 9 q10 24 54 22Z" fill="#c98f66"/>
      <path d="M160 208 l-52-4 l-4 28 l48 14" fill="#fffdf8"/>
      <path d="M132 96 c-36-24 -14-46 0-26 c14-20 36 2 0 26Z" fill="#e0527f"/>
    } else {
      <rect x="-4" y="206" width="146" height="48" rx="6" fill="#b9844f"/>
    }
    <g transform="translate({if is_adopted { 116 } else { 90 }} 204) scale(0.9 {girth})">
      <Rat has_eyes_shut={is_adopted}/>
    </g>
  </svg>
}

view Cap() {
  <g class="cap" fill="#27304a" transform="translate(10 0) rotate(6)">
    <path d="M-44-76 v32 q42-16 84 0 v-32Z"/>
    <path d="M-78-80 l76-22 l76 22 l-76 18Z"/>
    <path d="M-2-82 l62 8 v36" fill="none" stroke="#f2bd4b" stroke-width="4"/>
  </g>
}
