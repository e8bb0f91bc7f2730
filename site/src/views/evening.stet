// The lab after dark, where the rat overhears her call home.
import ../art/ines { Ines }
import ../art/professor { EvidenceBag, Professor }
import ../art/rat { Rat }
import ../art/room { Chalkboard, LabWindow }
import ../play
import ../rules/days { Day }
import ../rules/diary { hits_in }
import ../story/calls { call_home }
import ../story/inquiries { whereabouts }
import ./onward { Onward }

pub view Evening() {
  live day = play.current.day()

  <section class="evening" aria-labelledby="evening-title">
    <NightScene/>
    <h2 id="evening-title">"{@day.title} night. She calls home, and you pretend to be asleep."</h2>
    <ol class="call">
      for i, line in call_home(@day, play.entries) key i {
        <li class="from-{line.speaker.name}" style.animation-delay="{i * 350}ms">
          <b>
            if line.speaker == :mom { "Mom" } else { "Ines" }
          </b>
          <span>{line.words}</span>
        </li>
      }
    </ol>
    <footer>
      if whereabouts(play.custody) is some(words) { <p class="custody">{words}</p> }
      <Onward>
        if Day.all.get(Int(@day) + 1) is some(tomorrow) {
          "Sleep until {tomorrow.title}"
        } else {
          "Read her paper"
        }
      </Onward>
    </footer>
  </section>
}

view NightScene() {
  live evidence = if play.is_raisin_held {
    ". Professor Vetch holds the raisin in an evidence bag"
  } else {
    ""
  }

  <svg
    class="drawing"
    viewBox="0 0 900 300"
    role="img"
    aria-label="Ines is on the phone, looking {play.feeling.name}{@evidence}"
  >
    <g opacity="0.7">
      <LabWindow is_night={true}/>
      <Chalkboard
        theory={play.week.sealed.favorite}
        hits={hits_in(play.entries)}
        played={play.entries.size}
      />
    </g>
    if play.is_raisin_held {
      <g transform="translate(0 68)">
        <EvidenceBag/>
        <Professor doubt={play.doubt} is_inquiring={false}/>
      </g>
    }
    <path d="M578 52 h64 L810 284 H410Z" fill="#ffd98a" opacity="0.2" stroke="none"/>
    <path d="M610 0 v22 M574 54 a36 32 0 0 1 72 0Z" fill="#e9a92c"/>
    <g transform="translate(752 116)"><Ines feeling={play.feeling} pose={:phoning}/></g>
    <rect x="-4" y="282" width="908" height="22" fill="#6b4c34"/>
    <g transform="translate(546 262) scale(1.1 0.95)"><Rat has_eyes_shut={true}/></g>
    <path d="M476 252 h148 l-10 30 h-128Z" fill="#c9574b"/>
    <text x="580" y="196" font-size="20" font-style="italic" fill="#f1ecdc">"z z Z"</text>
  </svg>
}
