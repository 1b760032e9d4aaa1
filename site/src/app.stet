import widgets/tooltips { Tooltips }
import ./arena { Arena }
import ./chart_card { ChartCard }
import ./keyboard
import ./match_picker { MatchPicker }
import ./move_card { MoveCard }
import ./result_card { ResultCard }
import ./ringside { Ringside }
import ./session

view Page() {
  <div class="page dark" on.keydown={keyboard.press(event)}>
    <header>
      <h1>"Everyone " <small>"in the"</small> " Ring"</h1>
      <MatchPicker/>
    </header>
    <main>
      <div class="stage"><Arena/></div>
      if session.is_solved { <ResultCard/> } else { <MoveCard/> }
      <Ringside/>
      <ChartCard/>
    </main>
    <Tooltips/>
  </div>
}
