import icons { Icon }
import ./page/listener { Listener }
import ./page/sheet { Sheet }

view Page() {
  <div class="app">
    <header class="masthead">
      <h1><Icon name={icons.ear}/>"Heard Aloud"</h1>
      <p>"Your post, as a screen reader gets it"</p>
    </header>
    <main class="desk"><Sheet/></main>
    <Listener/>
  </div>
}
