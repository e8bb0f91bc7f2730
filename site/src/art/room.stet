// The room around the box.
import ../rules/theories { Theory }

pub view LabWindow(is_night: Bool) {
  <rect
    x="24"
    y="22"
    width="116"
    height="140"
    rx="4"
    fill={if is_night { "#1b2750" } else { "#bfe4f5" }}
  />
  if is_night {
    <path d="M60 38 a19 19 0 1 0 14 28 a17 17 0 0 1 -14-28Z" fill="#fbeeb4" stroke="none"/>
    <path d="M100 44 h0 M122 66 h0 M96 78 h0 M44 106 h0" stroke="#fbeeb4" stroke-width="3"/>
  } else {
    <circle cx="54" cy="54" r="15" fill="#ffe07a" stroke="none"/>
    <path d="M90 76 q-2-12 11-12 q8-14 19-2 q14 0 11 14Z" fill="#fff" stroke="none"/>
  }
  <path
    d="M25 161 v-26 h22 v-10 h26 v16 h22 v-26 l12-16 l12 16 v18 h20 v28Z"
    fill="#5d7f9688"
    stroke="none"
  />
  <path d="M82 22 v140 M24 92 h116"/>
  <rect x="16" y="160" width="132" height="9" rx="3" fill="#f3ecd9"/>
}

pub view Chalkboard(theory: Theory, hits: Int, played: Int) {
  <rect x="166" y="22" width="256" height="126" rx="5" fill="#b9844f"/>
  <rect x="174" y="30" width="240" height="110" fill="#2f4f47"/>
  <g class="chalk" fill="#f1ecdc" text-anchor="middle">
    <text x="294" y="62" font-size="24" font-weight="700">{theory.title}</text>
    <text x="294" y="93" font-size="20" fill="#f6d98a">{formula(theory)}</text>
    <text x="294" y="126" font-size="16">
      if played == 0 { "no data yet!" } else { "Ines {hits}, Rat {played - hits}" }
    </text>
  </g>
  <path d="M378 143 h18" stroke="#fff" stroke-width="5"/>
}

table formula(theory: Theory) -> Str {
  :stomach    => "raisin ⇒ rat"
  :habit      => "next = last"
  :boredom    => "same again ⇒ yawn"
  :friendship => "hum ⇒ he likes me?"
  :lamp       => "behavior = f(color) !!"
}

pub view Worktop() {
  <rect x="-4" y="396" width="908" height="30" fill="#7d5a3c"/>
  <path d="M878 366 q16 0 14 11 t-14 9" fill="none" stroke-width="4"/>
  <path d="M846 358 h33 v32 q0 8 -8 8 h-17 q-8 0 -8-8Z" fill="#f2bd4b"/>
}

pub view Humming() {
  <g class="humming">
    <path d="M852 196 v-24 l16-5 v24" fill="none"/>
    <circle cx="848" cy="196" r="4"/>
    <circle cx="864" cy="191" r="4"/>
    <path d="M872 148 v-22 q10 4 9 12" fill="none"/>
    <circle cx="868" cy="148" r="4"/>
  </g>
}
