import icons { Icon }
import ../rules/starters { Starter }
import ../sharing
import ../studio
import ./help { Help }
import ./other_pieces { OtherPieces }
import ./toolbar { Tool }

pub view Masthead() {
  <header>
    <hgroup>
      <h1>"Thirty Children, " <em>"One Tune"</em></h1>
      <p>
        "Paint the field and press Play. Swap two children, and the same picture plays a new tune."
      </p>
    </hgroup>
    <OtherPieces/>
    <div class="segmented" role="group" aria-label="Starter pictures">
      for starter in Starter.all { <StarterButton starter={starter}/> }
    </div>
    <Tool label="Copy a link" on.click={sharing.copy_link()}><Icon name={icons.link}/></Tool>
    <Help/>
  </header>
}

view StarterButton(starter: Starter) {
  live picture = starter.picture()

  <button aria-pressed={studio.piece.picture == @picture} on.click={studio.start_from(@picture)}>
    {starter.title}
  </button>
}
