import icons { Icon }
import ./lesson_table { LessonTable }

view Page() {
  <div class="app">
    <header class="masthead">
      <span class="logo"><Icon name={icons.arrow_left_right}/></span>
      <hgroup><h1>"Timetable Swap Table"</h1><p>"Larkfield School · autumn term"</p></hgroup>
    </header>
    <main class="workspace"><LessonTable/></main>
  </div>
}
