// Professor Vetch, who rises from behind the box as his doubt grows.
import ./food { Raisin }

// `doubt` is 8 during an inquiry. The origin is the middle of his face.
pub view Professor(doubt: Int, is_inquiring: Bool) {
  <g
    class="professor"
    stroke-width="1.6"
    style.translate="110px {198 - 12 * doubt}px"
    style.scale="{80 + 14 * doubt}%"
  >
    <path d="M-44 76 v-20 q4-28 44-28 t44 28 v20Z" fill="#7b6a4d"/>
    <path d="M-26-16 q-18 4 -8 22 h10 M26-16 q18 4 8 22 h-10" fill="#e9e6e1"/>
    <ellipse rx="28" ry="33" fill={if is_inquiring { "#ee9f86" } else { "#efc7a8" }}/>
    <path d="M-19-13 l14 {doubt} M19-13 l-14 {doubt}" stroke-width="4"/>
    <path d="M-11 1 h0 M11 1 h0" stroke-width="5"/>
    if is_inquiring { <ellipse cy="24" rx="6" ry="5"/> }
    <path d="M0 9 q-16 0 -20 14 q14 0 20-7 q6 7 20 7 q-4-14 -20-14Z" fill="#e9e6e1"/>
    <path d="M-12 36 l24 12 v-12 l-24 12Z" fill="#b23a31"/>
    if is_inquiring { <Magnifier/> }
  </g>
}

view Magnifier() {
  <g class="magnifier">
    <path d="M23 12 l13 26" stroke-width="5"/>
    <circle cx="14" cy="0" r="14" fill="#e8f6fb"/>
    <circle cx="15" cy="2" r="5"/>
    <circle cx="37" cy="42" r="7" fill="#efc7a8"/>
  </g>
}

// He holds it up beside him. It doesn't loom as he does, so that it never hides the chalkboard.
pub view EvidenceBag() {
  <g class="evidence" stroke-width="1.6">
    <path d="M138 228 l46-62 l15 11 l-36 51Z" fill="#7b6a4d"/>
    <rect x="200" y="153" width="84" height="57" rx="4" fill="#f2fafd"/>
    <path d="M200 160 h84 v17 h-84Z" fill="#b23a31"/>
    <text x="245" y="173" font-size="12" font-weight="700" fill="#fff" text-anchor="middle">
      "EVIDENCE"
    </text>
    <g transform="translate(242 201) scale(1.4)"><Raisin/></g>
    <circle cx="196" cy="167" r="11" fill="#efc7a8"/>
    <ellipse cx="203" cy="160" rx="8" ry="4" fill="#efc7a8"/>
  </g>
}
