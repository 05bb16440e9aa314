// Where the alternatives and the previews go. They're beside the table and in its place, unless the
// window is narrow. There they cover the page, so they're dialogs.
import widgets/dialog
import ./alternatives_panel { AlternativesPanel }
import ./desk
import ./plan_preview { PlanPreview }
import ./preview { Preview }
import ./proposal

// narrow.css stacks the page's two columns at the same width.
const narrow_window = "(max-width: 1120px)"

var is_narrow = Window.matches_media(narrow_window)

task follow_window {
  loop {
    await Window.wait_for(["resize"])
    @is_narrow = Window.matches_media(narrow_window)
  }
}

// A key never leaves a dialog, so `on.key` passes it on for the page's shortcuts.
pub view Panels(on.key: KeyEvent) {
  // A toast stays usable over a dialog, and the last change's has an Undo button.
  task clear_the_way {
    run while @is_narrow and proposal.is_open
    restart on proposal.is_plan

    desk.withdraw_announcement()
  }

  if proposal.is_plan {
    <InTablesPlace label="Plan" on.key={on.key(value)}><PlanPreview/></InTablesPlace>
  }

  id = proposal.lesson_id else return

  <BesideTable on.key={on.key(value)}><AlternativesPanel key={id} id={id}/></BesideTable>
  if proposal.previewed is some(offer) {
    <InTablesPlace label="Preview" on.key={on.key(value)}>
      <Preview key={offer.chain.to} offer={offer}/>
    </InTablesPlace>
  }
}

view BesideTable(children: view(), on.key: KeyEvent) {
  if @is_narrow {
    <dialog.Sheet
      side={:bottom}
      class="alternatives-sheet"
      aria-label="Alternatives"
      on.keydown={on.key(event)}
      on.close={proposal.close()}
    >
      children()
    </dialog.Sheet>
  } else {
    children()
  }
}

view InTablesPlace(label: Str, children: view(), on.key: KeyEvent) {
  if @is_narrow {
    <dialog.Dialog
      class="preview-screen"
      aria-label={label}
      on.keydown={on.key(event)}
      on.close={proposal.go_back()}
    >
      children()
    </dialog.Dialog>
  } else {
    children()
  }
}
