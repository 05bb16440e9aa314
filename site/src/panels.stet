// Where the alternatives and the previews go. They're beside the table and in its place, unless the
// window is narrow. There they cover the page, so they're dialogs.
import widgets/dialog
import ./alternatives_panel { AlternativesPanel }
import ./desk
import ./lesson { LessonId }
import ./plan_preview { PlanPreview }
import ./planner
import ./preview { Preview }

// narrow.css stacks the page's two columns at the same width.
const narrow_window = "(max-width: 1120px)"

var is_narrow = Window.matches_media(narrow_window)

task follow_window {
  loop {
    await Window.wait_for(["resize"])
    @is_narrow = Window.matches_media(narrow_window)
  }
}

// A key never leaves a dialog, so `on.key` passes it on for the page's shortcuts.
pub view Panels(on.key: KeyEvent) {
  if planner.is_planning {
    if @is_narrow { <CoveringPlan on.key={on.key(value)}/> } else { <PlanPreview/> }
  }

  id = planner.opened else return

  if @is_narrow {
    <Covering id={id} on.key={on.key(value)}/>
  } else {
    <AlternativesPanel key={id} id={id}/>
    if planner.chosen is some(offer) { <Preview key={offer.chain.to} offer={offer}/> }
  }
}

view Covering(id: LessonId, on.key: KeyEvent) {
  // A toast stays usable over a dialog, and the last change's has an Undo button.
  task clear_the_way { desk.withdraw_announcement() }

  <dialog.Sheet
    side={:bottom}
    class="alternatives-sheet"
    aria-label="Alternatives"
    on.keydown={on.key(event)}
    on.close={planner.close()}
  >
    <AlternativesPanel key={id} id={id}/>
  </dialog.Sheet>
  if planner.chosen is some(offer) {
    <dialog.Dialog
      class="preview-screen"
      aria-label="Preview"
      on.keydown={on.key(event)}
      on.close={planner.go_back()}
    >
      <Preview key={offer.chain.to} offer={offer}/>
    </dialog.Dialog>
  }
}

view CoveringPlan(on.key: KeyEvent) {
  task clear_the_way { desk.withdraw_announcement() }

  <dialog.Dialog
    class="preview-screen"
    aria-label="Plan"
    on.keydown={on.key(event)}
    on.close={planner.go_back()}
  >
    <PlanPreview/>
  </dialog.Dialog>
}
