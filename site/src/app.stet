import widgets/tooltips { Tooltips }
import ./arena { Arena }
import ./chart_card { ChartCard }
import ./move_card { MoveCard }
import ./tools { Tools }

view Page() {
  <div class="page dark">
    <header><h1>"Everyone " <small>"in the"</small> " Ring"</h1></header>
    <main>
      <div class="stage"><Arena/></div>
      <MoveCard/>
      <section class="panel ringside"><Tools/></section>
      <ChartCard/>
    </main>
    <Tooltips/>
  </div>
}
