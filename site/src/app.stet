import widgets/tooltips
import ./views/field { Field }
import ./views/masthead { Masthead }
import ./views/toolbar { Toolbar }
import ./views/touchline { Touchline }

view Page() {
  <main class="dark">
    <Masthead/>
    <Toolbar/>
    <section class="stage" aria-label="The sports field">
      <Touchline/>
      <Field/>
    </section>
    <tooltips.Tooltips/>
  </main>
}
