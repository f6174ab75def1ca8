// How to play.
import widgets/dialog
import widgets/shortcuts
import ./keys

pub view Help(on.close) {
  <dialog.Dialog class="roomy" aria-label="How to mend a bear" on.close={on.close()}>
    <header>
      <h2>"How to mend a bear"</h2>
      <button type="button" on.click={on.close()}>"Close"</button>
    </header>
    <div class="columns">
      <ol class="steps">
        <li>
          <b>"Lay a scrap over some holes. "</b>
          "Drag it to move it. To turn it, drag a white knob or roll the wheel."
        </li>
        <li>
          <b>"Cover each hole's whole ring. "</b>
          "That's the sound cloth that the stitches need. It turns green once one scrap covers all of it."
        </li>
        <li>
          <b>"Keep clear "</b>
          "of his eyes, his nose, the dark lines of his joints, and the other new patches. You can sew over the old, faded ones."
        </li>
        <li>
          <b>"Trim "</b>
          "by dragging a line across the scrap. The piece that's over more holes stays. A shorter edge takes fewer stitches."
        </li>
        <li>
          <b>"Sew it on. "</b>
          "If the thread runs short, choose a patch and trim it where it is, or unpick it to get all of its thread back."
        </li>
      </ol>
      <div>
        <shortcuts.Sheet commands={keys.bindings}/>
        <p class="muted">"Hold Shift with an arrow to move further."</p>
      </div>
    </div>
  </dialog.Dialog>
}
