// The page's title, and the buttons that act on the whole timetable.
import browser
import icons { Icon }
import widgets/menus
import ./csv_file { as_csv }
import ./desk
import ./time_off_dialog { TimeOffDialog }

pub view Masthead() {
  var shows_time_off = false

  <header class="masthead">
    <span class="logo"><Icon name={icons.arrow_left_right}/></span>
    <hgroup><h1>"Timetable Swap Table"</h1><p>"Larkfield School · autumn term"</p></hgroup>
    <div class="masthead-buttons">
      <button class="ghost" aria-label="Time off" on.click={@shows_time_off = true}>
        <Icon name={icons.coffee}/><span class="wide-only">"Time off"</span>
      </button>
      <button class="ghost" aria-label="Undo" disabled={not desk.can_undo} on.click={desk.undo()}>
        <Icon name={icons.undo_2}/><span class="wide-only">"Undo"</span>
      </button>
      <button class="ghost" aria-label="Redo" disabled={not desk.can_redo} on.click={desk.redo()}>
        <Icon name={icons.redo_2}/><span class="wide-only">"Redo"</span>
      </button>
      <MoreMenu/>
    </div>
  </header>
  if @shows_time_off { <TimeOffDialog on.close={@shows_time_off = false}/> }
}

view MoreMenu() {
  <menus.Menu class="ghost icon" aria-label="More">
    view label() { <Icon name={icons.ellipsis}/> }
    <menus.MenuItem on.click={Files.download(File([as_csv(desk.rows)], "timetable.csv"))}>
      <Icon name={icons.download}/>"Download every lesson as CSV"
    </menus.MenuItem>
    <menus.MenuItem on.click={desk.ask_to_start_over()}>
      <Icon name={icons.rotate_ccw}/>"Go back to the original week"
    </menus.MenuItem>
  </menus.Menu>
}
