import widgets/tooltips
import ./commands
import ./homecoming { Homecoming }
import ./mat { Mat }
import ./sidebar { Gauges, Tag }
import ./toolbar { Toolbar }

view Page() {
  <main class="workshop">
    <header><h1>"Patches " <small>"for an Old Bear"</small></h1></header>
    <Tag/>
    <Gauges/>
    <div class="stage"><Mat/></div>
    <Toolbar/>
    match commands.overlay {
      :homecoming => <Homecoming on.close={commands.close_overlay()}/>
      :nothing => {}
    }
    <tooltips.Tooltips/>
  </main>
}
