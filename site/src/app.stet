import icons
import widgets/dialog { ConfirmDialog }
import widgets/tooltips { Tooltips }
import ./arena { Arena }
import ./chart_card { ChartCard }
import ./keyboard
import ./match_picker { MatchPicker }
import ./move_card { MoveCard }
import ./panpipes
import ./phone_card
import ./result_card { ResultCard }
import ./ringside { Ringside }
import ./rules_card { HelpDialog, RulesCard }
import ./session
import ./tools { Tool }

view Page() {
  var shows_help = false

  <div class="page dark" on.keydown={keyboard.press(event)}>
    <header>
      <h1>"Everyone " <small>"in the"</small> " Ring"</h1>
      <p class="tagline">"Give each wrestler her move, and find out which move beats which."</p>
      <MatchPicker/>
      <div class="extras">
        <Tool
          label={if panpipes.is_muted { "Turn sound on" } else { "Turn sound off" }}
          icon={if panpipes.is_muted { icons.volume_x } else { icons.volume_2 }}
          on.click={panpipes.toggle()}
        />
        <Tool label="How to play" icon={icons.circle_help} on.click={@shows_help = true}/>
      </div>
    </header>
    <main class.shows-chart={phone_card.shows_chart}>
      <div class="stage"><Arena/></div>
      if session.is_solved { <ResultCard/> } else { <MoveCard/> }
      <Ringside/>
      <ChartCard/>
      <RulesCard/>
    </main>
    if @shows_help { <HelpDialog on.close={@shows_help = false}/> }
    <ConfirmDialog/>
    <Tooltips/>
  </div>
}
