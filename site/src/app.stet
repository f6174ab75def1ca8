import ./mat { Mat }
import ./sidebar { Tag }

view Page() {
  <main class="workshop">
    <header><h1>"Patches " <small>"for an Old Bear"</small></h1></header>
    <Tag/>
    <div class="stage"><Mat/></div>
  </main>
}
