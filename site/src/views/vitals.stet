// How they're all doing: her mood, the professor's doubt, her thesis and the rat's stomach.
import ../play
import ../rules/diary { hits_in, nibbles_in, visits_in }
import ../rules/doubt { doubt_for_inquiry }
import ../rules/mood { Mood, top_spirits }
import ../rules/paper { hits_for_fame, hits_to_pass, inquiries_to_retract, visits_to_be_adopted }
import ../rules/study { trial_count }

pub view Vitals() {
  live hits = hits_in(play.entries)
  live visits = visits_in(play.entries)

  <dl class="vitals">
    <div id="mood">
      <dt>"Her mood"</dt>
      <dd class="figure">{play.feeling.name}</dd>
      <dd><Gauge value={play.spirits} top={top_spirits}/>{generosity(play.feeling)}</dd>
    </div>
    <div id="doubt">
      <dt>"Vetch’s doubt"</dt>
      <dd class="figure">"{play.doubt} of {doubt_for_inquiry}"</dd>
      <dd>
        <Gauge value={play.doubt} top={doubt_for_inquiry}/>
        "{play.inquiries.with_noun("inquiry", "inquiries")} so far"
      </dd>
    </div>
    <div id="thesis">
      <dt>"Her thesis"</dt>
      <dd class="figure">"{@hits} right"</dd>
      <dd>
        <Gauge value={@hits} top={if play.inquiries == 0 { hits_for_fame } else { hits_to_pass }}/>
        {outlook(@hits, trial_count - play.entries.size, play.inquiries)}
      </dd>
    </div>
    <div id="rat">
      <dt>"You"</dt>
      <dd class="figure">{nibbles_in(play.entries).with_noun("nibble", "nibbles")}</dd>
      <dd>
        <span class="labeled">
          <b>"Visits to Ines"</b><Gauge value={@visits} top={visits_to_be_adopted}/>
        </span>
        if @visits < visits_to_be_adopted {
          "{@visits} of {visits_to_be_adopted} visits"
        } else {
          "she’s keeping you"
        }
      </dd>
    </div>
  </dl>
}

view Gauge(value: Int, top: Int) {
  <span class="gauge"><span style.width="{min(value, top) * 100 / top}%"></span></span>
}

fn generosity(feeling: Mood) -> Text {
  if feeling.helpings == 0 { "forgets treats" } else { "treats ×{feeling.helpings}" }
}

fn outlook(hits: Int, trials_left: Int, inquiries: Int) -> Text {
  if hits + trials_left < hits_to_pass { return "past rescue" }
  if inquiries >= inquiries_to_retract {
    return if hits < hits_to_pass {
      "retracted at {hits_to_pass} right"
    } else {
      "it’ll be retracted"
    }
  }

  if hits < hits_to_pass { return "{hits_to_pass - hits} more to pass" }
  if inquiries > 0 { return "a pass at best" }
  if hits >= hits_for_fame { return "fame awaits" }
  if hits + trials_left < hits_for_fame {
    "she’ll pass"
  } else {
    "{hits_for_fame - hits} more for fame"
  }
}
