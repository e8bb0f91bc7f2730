// The treats, each lying on the origin.
import ../rules/treats { Meal, Treat }

// The helpings drop one after another, onto the lid of the box.
pub view Helpings(meal: Meal) {
  for i in 0..Int(meal.helpings) {
    <g transform="translate({440 + i * 52} 212)">
      <g class="helping" data-treat={meal.treat.name} style.animation-delay="{450 + i * 150}ms">
        <Morsel treat={meal.treat}/>
      </g>
    </g>
  }
}

pub view Raisin() {
  <g class="fruit">
    <path
      d="M-10-2 q-2-9 7-10 q5-3 10 1 q6 5 1 11 q-10 5 -18-2Z"
      fill="#6b2f5b"
      stroke-width="1.5"
    />
    <path d="M-5-7 q4 2 9-1 M-4-2 q4-2 8 0" fill="none" stroke="#b87ba6" stroke-width="1.2"/>
  </g>
}

pub view Morsel(treat: Treat) {
  match treat {
    :pellet => <rect x="-14" y="-14" width="28" height="14" rx="5" fill="#9a7b4f"/>
    :oat => {
      <circle cy="-16" r="16" fill="#e6c68a"/>
      <path d="M-6-21 h0 M6-21 h0 M0-16 h0 M-6-11 h0 M6-11 h0" stroke-width="3"/>
    }
    :banana => <path d="M-21-26 q-2 28 24 26 q14-2 19-13 q-28 8 -38-14Z" fill="#f8dc5c"/>
    :blueberry => {
      <circle cy="-14" r="14" fill="#5560b8"/>
      <path d="M-4-23 l8 5 m0-5 l-8 5" stroke-width="1.5"/>
    }
    :cheese => {
      <path d="M-22 0 v-20 l30-14 l14 14 v20Z M-22-20 h44" fill="#fbd253"/>
      <path d="M-11-10 h0 M3-6 h0 M13-13 h0" stroke="#d9a021" stroke-width="7"/>
    }
  }
}
