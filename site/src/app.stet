import widgets/dialog
import widgets/toasts
import widgets/tooltips
import ./speaker { BrowserSpeaker, Speaker }
import ./state/commands
import ./state/document
import ./state/entries
import ./state/held_keys
import ./views/bench { Bench }
import ./views/burst_panel { BurstPanel }
import ./views/editor { Editor }
import ./views/log_panel { LogPanel }
import ./views/overview { Overview }
import ./views/report_panel { ReportPanel }
import ./views/toolbar { Toolbar }

with Speaker = BrowserSpeaker {}

view Page() {
  <div
    class="app"
    on.mount={entries.wait_for_clicks()}
    on.keydown={
      held_keys.press(event)
      commands.press(event)
    }
    on.keyup={held_keys.release()}
  >
    <header class="masthead">
      <hgroup>
        <h1>"Scanner Beep and Buzz"</h1>
        <p>"Find the signals that workers could confuse when fast scanning cuts them short."</p>
      </hgroup>
      <Toolbar/>
    </header>
    <Bench/>
    <main>
      if document.is_unreadable {
        <p class="alert warning" role="alert">
          "The profile saved in this browser couldn't be read, so this is the sample."
        </p>
      }
      <Overview/>
      <Editor/>
      <BurstPanel/>
      <ReportPanel/>
      <LogPanel/>
    </main>
    <dialog.ConfirmDialog/>
    <toasts.ToastList/>
    <tooltips.Tooltips/>
  </div>
}
