// Ines, the student. The origin is the middle of her face.
import ../rules/mood { Mood }

pub type Pose = working | phoning | standing

const skin: Literal = "#c98f66"
const hair: Literal = "#3d2a2a"
const coat: Literal = "#fffdf8"

pub view Ines(feeling: Mood, pose: Pose) {
  <g class="ines" data-mood={feeling.name}>
    <Torso/>
    <g class="head">
      <Head/>
      <Face feeling={feeling}/>
    </g>
    match pose {
      :working => <WorkingArms/>
      :phoning => <PhoningArm/>
      :standing => <path d="M-52 130 l-4 100 M52 130 l4 100"/>
    }
  </g>
}

view Torso() {
  <path d="M-82 232 L-74 108 Q-70 70 -24 62 h48 Q70 70 74 108 L82 232Z" fill={coat}/>
  <path d="M-24 62 L-12 232 h24 L24 62Z" fill="#d9634c"/>
  <path d="M-13 40 v22 q13 16 26 0 v-22Z" fill={skin}/>
  <path d="M-24 62 l-18 32 l12 6 l-6 10 l18 34 M24 62 l18 32 l-12 6 l6 10 l-18 34" fill="none"/>
}

view Head() {
  <path d="M-26-88 l70 24" stroke="#e9a92c" stroke-width="5"/>
  <circle cx="8" cy="-70" r="23" fill={hair}/>
  <ellipse cy="-8" rx="55" ry="54" fill={hair}/>
  <circle cx="-47" cy="8" r="9" fill={skin}/>
  <circle cx="47" cy="8" r="9" fill={skin}/>
  <ellipse cy="2" rx="46" ry="49" fill={skin}/>
  <path d="M-48-2 C-56-68 56-68 48-2 C42-22 24-28 12-40 C-4-26 -38-30 -48-2Z" fill={hair}/>
}

view Face(feeling: Mood) {
  <g fill="#e0705f" stroke="none" opacity="0.5">
    <ellipse cx="-29" cy="25" rx="8" ry="5"/>
    <ellipse cx="27" cy="25" rx="8" ry="5"/>
  </g>
  <g fill="#ffffff55">
    <circle cx="-21" cy="4" r="15"/>
    <circle cx="17" cy="4" r="15"/>
  </g>
  <g fill="none">
    <path d="M-6 2 q4-3 8 0 M-3 13 q-5 7 2 7"/>
    <path d={brows(feeling)} stroke-width="3"/>
    match feeling {
      :delighted => <path d="M-28 6 q6-8 12 0 M10 6 q6-8 12 0" stroke-width="3"/>
      :smug => <path d="M-30 2 h17 M8 2 h17 M-25 3 v3 h3 v-3 M13 3 v3 h3 v-3" stroke-width="3"/>
      else => <path class="eyes" d="M-24 4 v3 M14 4 v3" stroke-width="7"/>
    }
  </g>
  <path d={mouth(feeling)} fill={if feeling == :delighted { "#fff" } else { "none" }}/>
  if feeling == :despairing {
    <path d="M-24 17 q-8 12 0 13 q8-1 0-13Z" fill="#9fd4f5" stroke-width="1"/>
  }
}

table brows(feeling: Mood) -> Str {
  :despairing => "M-33-13 q13-1 21-11 M29-13 q-13-1 -21-11"
  :worried    => "M-32-14 l20-6 M28-14 l-20-6"
  :smug       => "M-32-16 l20 2 M8-19 q10-9 21-1"
  else        => "M-31-16 q10-6 19-2 M27-16 q-10-6 -19-2"
}

table mouth(feeling: Mood) -> Str {
  :despairing => "M-14 38 q12-14 24 0"
  :worried    => "M-13 34 q5-5 11-1 t11 0"
  :hopeful    => "M-13 30 q11 10 22 0"
  :delighted  => "M-17 27 h30 q-2 16 -15 16 t-15-16Z"
  :smug       => "M-12 33 q16 5 25-7"
}

// One arm reaches into the box, and the other holds her clipboard.
view WorkingArms() {
  <path d="M-128 168 l-22 6 l-14-8 q-9 1 -4 8 l7 7 l-17 4 q-7 7 2 12 q26 6 54-6Z" fill={skin}/>
  <path d="M-58 78 Q-76 86 -92 150 L-134 164 l8 32 L-74 180 Q-62 174 -50 128" fill={coat}/>
  <g transform="rotate(9 44 170)">
    <rect x="10" y="122" width="68" height="90" rx="5" fill="#b9844f"/>
    <rect x="31" y="116" width="26" height="12" rx="3" fill="#aab6b8"/>
    <rect x="60" y="164" width="26" height="30" rx="11" fill={skin}/>
  </g>
}

view PhoningArm() {
  <rect x="40" y="-14" width="20" height="56" rx="6" fill="#4f9fa0" transform="rotate(16 50 14)"/>
  <rect x="44" y="16" width="28" height="42" rx="13" fill={skin}/>
  <path d="M44 58 l30-8 L100 150 q0 26 -30 16Z" fill={coat}/>
}
