// A game in which the player is a laboratory rat, and a student tries to predict it.
import widgets/dialog
import ./keys
import ./play
import ./views/choices { Choices }
import ./views/envelope { Envelope }
import ./views/epilogue { Epilogue }
import ./views/evening { Evening }
import ./views/journal { Journal }
import ./views/masthead { Masthead }
import ./views/notebook { Notebook }
import ./views/scene { Scene }
import ./views/schemes { Scheme }
import ./views/vitals { Vitals }

view Page() {
  <div class="page light" on.keydown={keys.press(event)}>
    <Masthead/>
    <main class="lab">
      if play.current.stage == :published { <Ending/> } else { <Laboratory/> }
    </main>
    <dialog.ConfirmDialog/>
  </div>
}

view Laboratory() {
  <div class="bench" tabindex="-1">
    if play.current.stage == :evening {
      <Evening/>
    } else {
      <Scene/>
      <Envelope/>
      <Choices/>
    }
  </div>
  <aside class="desk">
    <Scheme/>
    <Vitals/>
    <Notebook/>
  </aside>
}

view Ending() {
  live paper = play.current.paper()

  <Journal paper={@paper}/>
  <aside class="desk"><Epilogue paper={@paper}/></aside>
}
