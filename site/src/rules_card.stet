// The rules: in short beside the ring, and in full in a dialog.
import widgets/dialog { Dialog }
import widgets/shortcuts
import ./figure { Figure }
import ./keyboard
import ./moves { only }
import ./shapes { arrow, equals_sign }

pub view RulesCard() {
  <section class="panel rules-card" aria-label="Reading the ring">
    <h2>"Reading the ring"</h2>
    <Legend/>
  </section>
}

view Legend() {
  <ul class="legend">
    <li>
      <svg viewBox="-45 -45 90 90" aria-hidden="true">
        <Figure
          moves={only(:twister)}
          is_named={false}
          number={some(3)}
          hat={:open}
          complexion={0}
        />
      </svg>
      <p>"She uses one move on every neighbor. Her hat says " <b>"how many she beats."</b></p>
    </li>
    <li>
      <Mark outline={arrow}/>
      <p>
        "An arrow "
        <b>"points at the loser."</b>
        " That pair of moves ends the same way everywhere."
      </p>
    </li>
    <li>
      <Mark outline={equals_sign}/>
      <p><b>"Matching moves draw,"</b> " and no others do. A draw isn’t a win."</p>
    </li>
  </ul>
}

view Mark(outline: Str) {
  <svg class="mark" viewBox="-17 -17 34 34" aria-hidden="true">
    <circle r="10.5"/>
    <path d={outline}/>
  </svg>
}

pub view HelpDialog(on.close) {
  <Dialog class="help" aria-label="How to play" on.close={on.close()}>
    <h2 tabindex="-1" autofocus>"How to play"</h2>
    <p>
      "Give every wrestler her signature move, and fill in the chart of which move beats which. "
      "Each move beats two others and loses to two, but the chart changes from ring to ring."
    </p>
    <Legend/>
    <p>
      "Colored skirts with a white hem are given, and so are the results in white circles. "
      "The small dark ones follow from what you’ve written. Every ring has one answer, and none "
      "takes guessing, though Main event and Title night call for crossing moves out."
    </p>
    <p>
      "A hat turns red when what you’ve written puts her number out of reach. That counts on her "
      "move beating just two others, unless its row in the chart is red. Her number turns green "
      "when all of her bouts are settled and she wins just that many, though her move may still be "
      "wrong."
    </p>
    <p>"A good start is an arrow between two colored skirts, since it belongs in the chart too."</p>
    <h3>"Checking your work"</h3>
    <p>
      <b>"Check"</b>
      " counts your mistakes so far, and doesn’t say where they are. A wrestler is one mistake if "
      "you’ve given her another move or crossed out her own, and so is an arrow in the chart that "
      "points the wrong way. Blanks aren’t mistakes. Checking costs no star, and the count goes when "
      "you change anything."
    </p>
    <h3>"Trying a guess"</h3>
    <p>
      "If you’re stuck, " <b>"What if"</b>
      " starts a trial. All that you’ve written so far is firm, and you can only add to it. "
      "What you add stands on a square, and the oldest of it is the guess that the page asks about. "
      "If that’s a wrestler, she wears her name. There’s no Hint or Check until the trial ends."
    </p>
    <p>
      <b>"Keep"</b>
      " makes it all firm, and "
      <b>"Drop"</b>
      " takes it all back. "
      <b>"Rule it out"</b>
      " takes it all back too, and writes in the opposite of your guess. It takes your word for that, "
      "even if the guess was right. A trial that solves the ring is kept at once."
    </p>
    <details>
      <summary>"Keys"</summary>
      <shortcuts.Sheet commands={keyboard.commands}/>
    </details>
    <footer><button class="primary" on.click={on.close()}>"Back to the ring"</button></footer>
  </Dialog>
}
