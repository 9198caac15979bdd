import widgets/tooltips
import ./sound/speaker { Speaker, WebSpeaker }
import ./views/field { Field }
import ./views/masthead { Masthead }
import ./views/toolbar { Toolbar }
import ./views/touchline { Touchline }

with Speaker = WebSpeaker {}

view Page() {
  <main class="dark">
    <Masthead/>
    <Toolbar/>
    <section class="stage" aria-label="The sports field">
      <Touchline/>
      <Field/>
    </section>
    <tooltips.Tooltips/>
  </main>
}
