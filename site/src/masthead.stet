// The page's title, and the buttons that act on the whole timetable.
import icons { Icon }
import ./desk

pub view Masthead() {
  <header class="masthead">
    <span class="logo"><Icon name={icons.arrow_left_right}/></span>
    <hgroup><h1>"Timetable Swap Table"</h1><p>"Larkfield School · autumn term"</p></hgroup>
    <div class="masthead-buttons">
      <button class="ghost" aria-label="Undo" disabled={not desk.can_undo} on.click={desk.undo()}>
        <Icon name={icons.undo_2}/><span class="wide-only">"Undo"</span>
      </button>
      <button class="ghost" aria-label="Redo" disabled={not desk.can_redo} on.click={desk.redo()}>
        <Icon name={icons.redo_2}/><span class="wide-only">"Redo"</span>
      </button>
    </div>
  </header>
}
