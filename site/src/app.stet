import ./arena { Arena }

view Page() {
  <div class="page dark">
    <header><h1>"Everyone " <small>"in the"</small> " Ring"</h1></header>
    <main><div class="stage"><Arena/></div></main>
  </div>
}
