// The frame that every dialog is drawn in.
import icons { Icon }
import widgets/dialog { Dialog }
import ./double_press
import ./game

pub view Frame(heading: Str, children: view(), ...dialog) {
  <Dialog
    aria-label={heading}
    on.close={game.close_sheet()}
    // A dialog keeps its presses from the page, which notes all the others.
    on.pointerdown={double_press.note(event)}
    ...
  >
    <header>
      <h2>{heading}</h2>
      <button class="ghost icon" aria-label="Close" on.click={game.close_sheet()}>
        <Icon name={icons.x}/>
      </button>
    </header>
    children()
  </Dialog>
}
