// What became of them, and the papers that are still to be written.
import ../art/portrait { Portrait }
import ../collection
import ../play
import ../rules/diary { nibbles_in }
import ../rules/paper { Finding, Paper, all_findings, is_adopted, is_worn_out }
import ../story/article
import ../story/fates
import ./symbols { KeepsakeIcon }

pub view Epilogue(paper: Paper) {
  live nibbles = nibbles_in(play.entries)
  live build = fates.build_after(@nibbles)
  live is_tired = is_worn_out(play.entries)

  <section class="afterward">
    <Portrait
      feeling={if @is_tired { :worried } else { :delighted }}
      is_doctor={paper.verdict() is :famous | :passed}
      is_adopted={is_adopted(play.entries)}
      girth={@build.girth}
    />
    <h2>"Afterward"</h2>
    <p>{fates.career(paper.verdict(), @is_tired)}</p>
    <p>{fates.home(is_adopted(play.entries))}</p>
    <p>"After {@nibbles.with_noun("nibble", "nibbles")}, you are {@build.words}."</p>
    <ul class="nest" aria-label="Your keepsakes">
      for day in play.nest { <li><KeepsakeIcon day={day}/>{day.keepsake}</li> }
    </ul>
  </section>
  <Collection/>
}

view Collection() {
  live found = collection.findings

  <section class="collection">
    <h2>"{@found.size} of {all_findings.size} papers published"</h2>
    <ul>
      for i, possible in all_findings key i {
        <li class.found={@found.has(possible)}>
          if @found.has(possible) { {article.title(possible)} } else { {clue(possible)} }
        </li>
      }
    </ul>
    <p>"Your best week: {collection.most_nibbles.with_noun("nibble", "nibbles")}"</p>
    <button class="primary" on.click={play.start_next_week()}>"Study her again"</button>
  </section>
}

fn clue(finding: Finding) -> Text {
  match finding {
    :law(theory) => "Let her pass, believing in {theory.title}"
    :nothing => "Let her be right only now and then"
    :rat_studies_back => "Let her be right almost never"
    :retraction => "Let her be right so often that he holds two inquiries"
  }
}
