import widgets/toasts
import widgets/tooltips
import ./keys
import ./sharing { Copier, WebCopier }
import ./sound/speaker { Speaker, WebSpeaker }
import ./views/captions { Captions }
import ./views/dugout { Dugout }
import ./views/field { Field }
import ./views/leaders { Leaders }
import ./views/masthead { Masthead }
import ./views/save_notice { SaveNotice }
import ./views/sound_notice { SoundNotice }
import ./views/squad { Squad }
import ./views/toolbar { Toolbar }
import ./views/touchline { Touchline }
import ./views/verses { Verses }

with Speaker = WebSpeaker {}
with Copier = WebCopier {}

view Page() {
  <main on.keydown={keys.press(event)} on.pointerup={keys.notice_click()}>
    <Masthead/>
    <Toolbar/>
    <section class="stage" aria-label="The sports field">
      <Touchline/>
      <Field/>
      <div class="strip">
        <Captions/>
        <SoundNotice/>
        <SaveNotice/>
      </div>
      <Verses/>
    </section>
    <aside>
      <Dugout/>
      <Leaders/>
    </aside>
    <Squad/>
    <tooltips.Tooltips/>
    <toasts.ToastList/>
  </main>
}
