import icons { Icon }
import widgets/toasts
import widgets/tooltips
import ./page/commands { Help }
import ./page/exporting { ExportButton }
import ./page/opening { OpenButton }
import ./page/link_dialog { LinkDialog }
import ./page/listener { Listener }
import ./page/picture_dialog { PictureDialog }
import ./page/progress { Progress }
import ./page/sheet { Sheet }
import ./page/speaker { BrowserSpeaker, Speaker }
import ./page/toolbar { Toolbar }

with Speaker = BrowserSpeaker {}

view Page() {
  <div class="app" on.keydown={commands.press(event)}>
    <header class="masthead">
      <h1><Icon name={icons.ear}/>"Heard Aloud"</h1>
      <p>"Your post, as a screen reader gets it"</p>
      <div class="row end"><Help/><OpenButton/><ExportButton/></div>
    </header>
    <main class="desk">
      <div class="bar"><Toolbar/><Progress/></div>
      <Sheet/>
    </main>
    <Listener/>
    <LinkDialog/>
    <PictureDialog/>
    <toasts.ToastList/>
    <tooltips.Tooltips/>
  </div>
}
