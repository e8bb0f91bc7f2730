// A game in which the player is a laboratory rat, and a student tries to predict it.
import widgets/dialog
import widgets/toasts
import ./keys
import ./play
import ./rules/game { Game }
import ./views/choices { Choices }
import ./views/envelope { Envelope }
import ./views/epilogue { Epilogue }
import ./views/evening { Evening }
import ./views/journal { Journal }
import ./views/masthead { Masthead }
import ./views/nest { Nest }
import ./views/notebook { Notebook }
import ./views/scene { Scene }
import ./views/schemes { Scheme }
import ./views/vitals { Vitals }

// No handler makes a move without comparing the saved game with the one that its tab showed.
claim never uses Game.choose except [Game.choose_from]
claim never uses Game.move_on except [Game.move_on_from]

// A week that's under way is erased only after a yes.
claim never uses Game.abandon_from except [Game.renew_from, play.abandon_week]
claim before play.abandon_week(_) { dialog.confirm returned true }

view Page() {
  var opened_on = play.current

  // On a small screen, a move can leave what comes next above the window. The paper's title takes
  // the focus, which scrolls to it.
  task keep_up {
    restart on play.current

    if play.current != @opened_on and play.current.stage != :published {
      Window.scroll_into_view(
        if play.current.stage == :evening { "evening-title" } else { "report" }
      )
    }
  }

  <div class="page light" on.keydown={keys.press(event)}>
    <Masthead/>
    <main class="lab">
      if play.current.stage == :published { <Ending/> } else { <Laboratory/> }
    </main>
    <dialog.ConfirmDialog/>
    <toasts.ToastList role="alert"/>
  </div>
}

view Laboratory() {
  <div class="bench" tabindex="-1">
    if play.current.stage == :evening {
      <Evening/>
    } else {
      <Scene/>
      <Envelope/>
      <Choices/>
      <Nest/>
    }
  </div>
  <aside class="desk">
    <Scheme/>
    <Vitals/>
    <Notebook/>
  </aside>
}

view Ending() {
  live paper = play.current.paper()

  <Journal paper={@paper}/>
  <aside class="desk"><Epilogue paper={@paper}/></aside>
}
