// Her paper, as it's printed.
import ../play
import ../rules/diary { nibbles_in }
import ../rules/paper { Paper, is_adopted }
import ../story/article
import ./figures { ChoiceChart, RaceChart }
import ./tables { TallyTable, TrialTable }

pub view Journal(paper: Paper) {
  live changes_of_mind = play.entries.count(entry => entry.changed_her_mind())

  <article class="journal">
    <header>
      <p class="journal-name">{article.journal(paper.verdict())}</p>
      <h2 tabindex="-1" autofocus>{article.title(paper.finding())}</h2>
      <p class="authors">{article.authors(paper.verdict())}</p>
    </header>
    <p class="abstract"><b>"Abstract. "</b>{article.summary(paper, play.week)}</p>
    <div class="spread">
      <div>
        <h3>"Method"</h3>
        <p>{article.method}</p>
        <h3>"Results"</h3>
        <p class="results">{article.results(paper, play.week, @changes_of_mind)}</p>
        if article.reconciliation(paper, play.week) is some(words) {
          <p class="reconciliation">{words}</p>
        }
      </div>
      <figure class="tallies">
        <TallyTable tallies={paper.tallies}/>
        <figcaption><b>"Table 1. "</b>"What he did, and what I said that he would."</figcaption>
      </figure>
    </div>
    <figure>
      <ChoiceChart trials={play.week.trials}/>
      <figcaption><b>"Figure 1. "</b>"Rings are my predictions. Dots are the rat."</figcaption>
    </figure>
    <figure>
      <RaceChart trials={play.week.trials}/>
      <figcaption><b>"Figure 2. "</b>"How many trials each theory had got right."</figcaption>
    </figure>
    <div class="spread">
      <div>
        <h3>"Discussion"</h3>
        <p>{article.discussion(paper.finding())}</p>
      </div>
      <div>
        <h3>"Acknowledgments"</h3>
        <p class="thanks">{article.thanks(nibbles_in(play.entries), is_adopted(play.entries))}</p>
        <p class="review">"Reviewer 2: {article.review(paper.verdict())}"</p>
      </div>
    </div>
    <details>
      <summary>"Appendix: every trial"</summary>
      <TrialTable entries={play.entries} drops={play.current.drops}/>
    </details>
  </article>
}
