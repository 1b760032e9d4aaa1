// The card that takes the place of the moves once the ring is solved.
import icons { Icon }
import ./address
import ./finale
import ./session
import ./words { describe_champions }

pub view ResultCard() {
  <section class="panel result-card" aria-label="Result">
    if finale.is_over {
      <h2>"¡Bravo! You’ve solved it."</h2>
      <p>{describe_champions(session.game.puzzle)}</p>
      <div class="row">
        if session.billing.plus(1) is some(next) {
          <button class="primary" on.click={address.go_to(next)}>
            "Next ring" <Icon name={icons.arrow_right}/>
          </button>
        }
        <button on.click={finale.play()}>"Watch again"</button>
      </div>
    } else {
      <h2>"Everyone in the ring!"</h2>
      <p>"The bouts are playing out, and each hat is counting its wins."</p>
      <div class="row"><button on.click={finale.stop()}>"Skip to the end"</button></div>
    }
  </section>
}
