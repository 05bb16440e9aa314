import icons { Icon }
import widgets/tooltips
import ./alternatives_panel { AlternativesPanel }
import ./desk
import ./lesson_table { LessonTable }
import ./planner
import ./preview { Preview }

view Page() {
  <div class="app">
    <header class="masthead">
      <span class="logo"><Icon name={icons.arrow_left_right}/></span>
      <hgroup><h1>"Timetable Swap Table"</h1><p>"Larkfield School · autumn term"</p></hgroup>
    </header>
    <main class="workspace">
      <LessonTable/>
      if planner.opened is some(id) {
        <AlternativesPanel key={id} moving={desk.week.lessons[id]}/>
      }
      if planner.chosen is some(offer) { <Preview key={offer.chain.to} offer={offer}/> }
    </main>
    <tooltips.Tooltips/>
  </div>
}
