// Which dialog is open, and the frame that each is drawn in.
import icons { Icon }
import widgets/dialog { Dialog }
import ./clock
import ./double_press
import ./hand

pub type Topic = timetable | help

pub var shown: Topic? = none

// A voyage waits while a dialog covers it. Once it's finished, the wheel is left to run down.
pub fn open(topic: Topic) {
  hand.put_down()
  clock.stop()
  @shown = topic
}

pub fn close() { @shown = none }

pub view Frame(heading: Str, children: view(), ...dialog) {
  <Dialog
    aria-label={heading}
    on.close={close()}
    // A dialog keeps its presses from the page, which notes all the others.
    on.pointerdown={double_press.note(event)}
    ...
  >
    <header>
      <h2>{heading}</h2>
      <button class="ghost icon" aria-label="Close" on.click={close()}>
        <Icon name={icons.x}/>
      </button>
    </header>
    children()
  </Dialog>
}
