// A game in which the player is a laboratory rat, and a student tries to predict it.
import ./views/choices { Choices }
import ./views/envelope { Envelope }
import ./views/scene { Scene }

view Page() {
  <div class="page light">
    <header class="masthead"><h1>"The Rat Studies Back"</h1></header>
    <main class="lab">
      <div class="bench" tabindex="-1">
        <Scene/>
        <Envelope/>
        <Choices/>
      </div>
    </main>
  </div>
}
