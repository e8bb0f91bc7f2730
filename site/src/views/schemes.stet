// Today's scheme, and the week with the keepsakes that have been won in it.
import ../play
import ../rules/days { Day }
import ../story/occasions { occasion, scheme }
import ./symbols { KeepsakeIcon }

pub view Scheme() {
  live day = play.current.day()
  live is_won = @day.is_won(play.entries)

  <section class="scheme" class.won={@is_won} aria-label="Today’s scheme" key={@day.name}>
    <p class="occasion"><b>"{@day.title}. "</b>{occasion(@day)}</p>
    <h2>
      <span>{scheme(@day)}</span>
      <span class="progress">"{@day.progress(play.entries)}/{@day.goal}"</span>
    </h2>
    <p class="prize">
      <KeepsakeIcon day={@day}/>
      if @is_won { "You’ve won {@day.keepsake}!" } else { "For your nest: {@day.keepsake}" }
    </p>
  </section>
}

pub view Week() {
  <ol class="week" aria-label="The week">
    for day in Day.all {
      is_won = day.is_won(play.entries)
      is_today = day == play.current.day() and play.current.stage != :published
      <li class.won={is_won} aria-current={if is_today { "step" } else { "false" }}>
        <span class="keepsake"><KeepsakeIcon day={day}/></span>
        {day.title.first_bytes(3)}
        if is_won { <span class="sr-only">": won {day.keepsake}"</span> }
      </li>
    }
  </ol>
}
