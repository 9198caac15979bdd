// The coach's panel: how the tune stands, and ways to change the lineup.
import icons { Icon }
import ../coaching
import ../rules/harmony { advise, clash_count, verdict }
import ../rules/lineup { Lineup }
import ../rules/team { Child }
import ../studio
import ./tune { Tune }

pub view Dugout() {
  live clashes = clash_count(studio.verse)

  <section class="panel" aria-label="Coaching">
    <header>
      <h2 class="eyebrow">"The tune"</h2>
      <small>"time → pitch ↑"</small>
    </header>
    <Tune/>
    <p class="verdict">
      <b>
        if studio.piece.picture.is_blank() { "Silence" } else { {verdict(@clashes)} }
      </b>
      " "
      <span class.clashing={@clashes > 0}>{@clashes.with_noun("clash", "clashes")}</span>
    </p>
    <Assistant/>
    <SwapForm/>
    <div class="pair">
      <button class="small" on.click={coaching.shuffle()}>
        <Icon name={icons.shuffle}/>"Shuffle"
      </button>
      <button
        class="small"
        disabled={studio.lineup == Lineup()}
        on.click={coaching.line_up(Lineup())}
      >
        <Icon name={icons.trending_up}/>"Low to high"
      </button>
    </div>
    <div class="pair">
      <button class="small" on.click={coaching.move_tune(:higher)}>
        <Icon name={icons.arrow_up}/>"Higher"
      </button>
      <button class="small" on.click={coaching.move_tune(:lower)}>
        <Icon name={icons.arrow_down}/>"Lower"
      </button>
    </div>
  </section>
}

view Assistant() {
  // The search is too slow to follow a brush, so it waits for the stroke to end.
  live verse = studio.settled.verse(studio.on_show)
  live advice = advise(@verse)

  <div class="assistant">
    <p class="advice">
      <b>"Bu Ratna, assistant coach: "</b>
      if @advice is some(found) {
        "“Try this. It leaves {found.clashes_after.with_noun("clash", "clashes")}.”"
      } else if @verse.picture.is_blank() {
        "“Paint first, and then we'll talk tactics.”"
      } else if clash_count(@verse) == 0 {
        "“Lovely. I wouldn't change a thing.”"
      } else {
        "“No one swap will cut the clashes now.”"
      }
    </p>
    <button
      disabled={@advice is none}
      on.click={if @advice is some(found) { coaching.substitute(found.first, found.second) }}
    >
      <Icon name={icons.arrow_left_right}/>
      if @advice is some(found) {
        "Swap {found.first.title} and {found.second.title}"
      } else {
        "No swap to suggest"
      }
    </button>
  </div>
}

// On a phone the children are too narrow to tap with any confidence, so they can be chosen by name.
view SwapForm() {
  var first = Child.asep
  var second = Child.euis

  <div class="pair by-name">
    <ChildChooser label="First child" chosen={edit @first}/>
    <ChildChooser label="Second child" chosen={edit @second}/>
    <button disabled={@first == @second} on.click={coaching.substitute(@first, @second)}>
      "Swap"
    </button>
  </div>
}

view ChildChooser(label: Str, edit chosen: Child) {
  <select aria-label={label} value={edit @chosen}>
    for child in Child.all {
      <option value={child.name}>"{child.title}, {child.note_name()}"</option>
    }
  </select>
}
