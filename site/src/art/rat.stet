// The rat, standing on the origin and facing right.

pub view Rat(has_eyes_shut: Bool = false) {
  <g class="rat">
    <g class="tail" fill="none">
      <path d="M-42-12 C-72 0 -70-44 -96-36" stroke-width="8"/>
      <path d="M-42-12 C-72 0 -70-44 -96-36" stroke="#f0a9a4" stroke-width="4"/>
    </g>
    <circle cx="30" cy="-49" r="9" fill="#8d8791"/>
    <path d="M-44-8 C-52-44 -14-58 12-42 L30-10 C18 0 -32 4 -44-8Z" fill="#fffdf8"/>
    <path d="M8-44 C26-52 46-38 62-22 C56-10 38-8 24-9 C8-12 0-30 8-44Z" fill="#a39da8"/>
    <path d="M-28-26 c14-6 22 8 14 20" fill="none" stroke-width="1.5"/>
    <path
      d="M-26-3 h14 q6 4 0 5 h-14 q-3-2 0-5 M14-4 h10 q6 5 0 6 h-10 q-3-3 0-6"
      fill="#f0a9a4"
      stroke-width="1.5"
    />
    <circle cx="15" cy="-48" r="12" fill="#a39da8"/>
    <circle cx="16" cy="-47" r="7" fill="#f0a9a4" stroke="none"/>
    if has_eyes_shut {
      <path d="M34-30 q5 5 10 0" fill="none"/>
    } else {
      <circle cx="39" cy="-30" r="3.4" fill="#33292b"/>
      <circle cx="40.3" cy="-31.5" r="1.4" fill="#fff" stroke="none"/>
    }
    <circle cx="62" cy="-22" r="3.6" fill="#ee8e93" stroke-width="1.5"/>
    <path class="whiskers" d="M52-20 l18 10 M51-19 l9 16 M54-25 l16-13" stroke-width="1"/>
  </g>
}
