import widgets/dialog
import widgets/tooltips
import ./album { Album }
import ./commands
import ./double_tap
import ./help { Help }
import ./homecoming { Homecoming }
import ./keys
import ./mat { Banner, Mat }
import ./notice { Notice }
import ./second_try { WayBack }
import ./sidebar { Extras, Gauges, Tag }
import ./toolbar { Toolbar }
import ./visits

view Page() {
  <main
    class="workshop"
    class.has-notice={notice.loss is not none}
    class.has-try={visits.is_second_try}
    on.mount={double_tap.listen()}
    on.keydown={keys.press(event)}
  >
    <header><h1>"Patches " <small>"for an Old Bear"</small></h1></header>
    <div class="letters">
      <Notice/>
      if mat.is_banner_beside { <Banner/> }
      <WayBack/>
      <Tag/>
    </div>
    <Gauges/>
    <div class="stage"><Mat/></div>
    <Toolbar/>
    <Extras/>
    match commands.overlay {
      :homecoming => <Homecoming on.close={commands.close_overlay()}/>
      :album => <Album on.close={commands.close_overlay()}/>
      :help => <Help on.close={commands.close_overlay()}/>
      :nothing => {}
    }
    <dialog.ConfirmDialog/>
    <tooltips.Tooltips/>
  </main>
}
