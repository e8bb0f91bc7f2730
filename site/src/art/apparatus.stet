// The test box, as she has set it up, with the rat inside it.
import ../rules/box { Choice, Lamp }
import ../rules/theories { Theory }
import ../rules/trials { Plan }
import ./food { Raisin }
import ./rat { Rat }

const floor = 378

pub view Apparatus(plan: Plan, choice: Choice?, is_raisin_held: Bool) {
  <rect x="24" y="214" width="640" height="184" rx="12" fill="#b9844f"/>
  <rect x="36" y="226" width="616" height="160" rx="5" fill="#f6ead0"/>
  <Decor theory={plan.favorite}/>
  <path d="M36 368 h616 v18 h-616Z" fill="#e4c88e" stroke-width="1.5"/>
  <SignalLamp lamp={plan.setup.lamp}/>
  <Bell is_rung={choice == some(Choice.bell)}/>
  <Lever is_pressed={choice == some(Choice.lever)}/>
  <path d="M432 378 v-42 q0-8 8-8 t8 8 v26 h84 v16Z" fill="#c9574b"/>
  <rect x="448" y="352" width="82" height="12" rx="6" fill="#fffdf8"/>
  <g class="runner at-{choice?.name else "start"}">
    <g class="facing"><Rat has_eyes_shut={choice is some(:nap | :visit)}/></g>
  </g>
  <g
    class="raisin"
    class.eaten={choice == some(plan.setup.raisin) and not is_raisin_held}
    data-place={plan.setup.raisin.name}
    transform="translate({raisin_x(plan.setup.raisin)} {floor})"
  >
    <ellipse cy="4" rx="20" ry="5" fill="#fff" stroke-width="1.5"/>
    if not is_raisin_held { <Raisin/> }
  </g>
  if choice is some(made) { <Noise choice={made}/> }
}

table raisin_x(place: Choice) -> Int {
  :bell  => 88
  :lever => 226
  :nap   => 484
  :visit => 612
}

view SignalLamp(lamp: Lamp) {
  <g class="lamp" data-color={lamp.name}>
    <path class="glow" d="M326 227 h36 l86 141 h-208Z" stroke="none"/>
    <circle class="glow" cx="344" cy="192" r="34" stroke="none"/>
    <path d="M326 206 v-14 a18 18 0 0 1 36 0 v14Z"/>
    <path d="M334 192 q0-9 8-11" fill="none" stroke="#fff"/>
    <rect x="319" y="205" width="50" height="10" rx="3" fill="#6d7a7c"/>
  </g>
}

view Bell(is_rung: Bool) {
  <g class.ringing={is_rung}>
    <path d="M88 227 v68"/>
    <circle cx="88" cy="340" r="6" fill="#8a6420"/>
    <path d="M63 337 q9-8 9-25 a16 17 0 0 1 32 0 q0 17 9 25Z" fill="#f2bd4b"/>
    <path d="M80 316 q-1-10 6-13" fill="none" stroke="#fff6d8"/>
  </g>
}

view Lever(is_pressed: Bool) {
  <rect x="190" y="312" width="30" height="58" rx="5" fill="#8fa3a6"/>
  <g class="lever" class.pressed={is_pressed}>
    <path d="M205 336 l36-28" stroke-width="7"/>
    <circle cx="243" cy="306" r="10" fill="#d9483b"/>
  </g>
  <circle cx="205" cy="336" r="6" fill="#dfe7e6"/>
}

view Noise(choice: Choice) {
  match choice {
    :bell => <text class="noise" x="122" y="300">"ding!"</text>
    :lever => <text class="noise" x="238" y="300">"clunk"</text>
    :nap => <text class="noise" x="508" y="296">"z z Z"</text>
    :visit => <path
      class="noise"
      d="M596 312 c-30-20 -12-38 0-22 c12-16 30 2 0 22Z"
      fill="#e0527f"
    />
  }
}

// She rebuilds the back wall to suit her favorite theory.
view Decor(theory: Theory) {
  <g class="decor theory-{theory.name}" key={theory.name} fill="none">
    for i in 0..8 {
      <path d={motif(theory)} transform="translate({36 + i * 77} 226)"/>
    }
  </g>
}

// In order, these are scent trails over a ruler, a loop, bunting, hearts, and wires with dials.
table motif(theory: Theory) -> Str {
  :stomach    => "M0 14 h77 M10 14 v-7 M29 14 v-4 M48 14 v-7 M67 14 v-4 M32 52 q-7-7 0-14 t0-14 M44 52 q-7-7 0-14 t0-14"
  :habit      => "M0 38 h30 c30 0 24-26 8-26 s-22 26 8 26 h31 M62 33 l6 5 l-6 5"
  :boredom    => "M0 6 q38 22 77 0 M8 10 l6 26 l16-20 M46 16 l16 20 l7-26 M38 42 v12 M32 48 h12"
  :friendship => "M0 8 q38 18 77 0 M38 17 v14 M38 50 c-26-17 -10-32 0-19 c10-13 26 2 0 19Z"
  :lamp       => "M0 28 h6 l4-8 l6 16 l4-8 h5 a14 14 0 0 1 28 0 a14 14 0 0 1 -28 0 M53 28 h24 M39 30 l7-9"
}
