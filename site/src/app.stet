import ./views/field { Field }
import ./views/masthead { Masthead }
import ./views/touchline { Touchline }

view Page() {
  <main class="dark">
    <Masthead/>
    <section class="stage" aria-label="The sports field">
      <Touchline/>
      <Field/>
    </section>
  </main>
}
