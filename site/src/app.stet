import ./mat { Mat }

view Page() {
  <main class="workshop">
    <header><h1>"Patches " <small>"for an Old Bear"</small></h1></header>
    <div class="stage"><Mat/></div>
  </main>
}
