// The whole page, its shortcuts, and the claims that cover all of its handlers.
import widgets/dialog
import widgets/shortcuts { Command }
import widgets/toasts
import widgets/tooltips
import ./desk
import ./glance { Glance }
import ./lesson_table { LessonTable }
import ./masthead { Masthead }
import ./panels { Panels }
import ./plan { Plan }
import ./presses
import ./proposal
import ./revisions { Revisions }
import ./selection { select }
import ./timetable { Timetable }
import ./to_fix { ToFix }
import ./turns { plan_for }

// No handler can move a chain without recording it as one change, or build a week of its own.
// Planning, and leaving chains out, move chains in copies of the week, and only give back a Plan.
claim never uses Timetable.move except [Revisions.move, plan_for, select]
claim never uses Plan.add except [plan_for, select]
claim never uses Timetable.of

// No handler saves over another tab's work without looking for it first.
claim before desk.save() { desk.check_up_to_date returned true }
claim never uses Storage.set except [desk.save]

// No handler goes back to the original week without a yes, or adds a step to undo by another way.
claim before desk.start_over() { dialog.confirm returned true }

claim never uses desk.commit except [
  desk.revise,
  desk.toggle_pin,
  desk.set_time_off,
  desk.start_over,
]

claim never uses Revisions.advance except [desk.commit, Revisions.move, Revisions.accept]

type Shortcut = undo | redo | back

// As a const, this stops the claim about saving from being proved.
live commands: List<Command<Shortcut>> = [
  Command { id: Shortcut.undo, label: "Undo", keys: "mod+z" },
  Command { id: Shortcut.redo, label: "Redo", keys: "mod+shift+z" },
  Command { id: Shortcut.redo, label: "Redo", keys: "mod+y" },
  Command { id: Shortcut.back, label: "Go back", keys: "escape" },
]

fn run(shortcut: Shortcut) {
  match shortcut {
    :undo => desk.undo()
    :redo => desk.redo()
    :back => proposal.go_back()
  }
}

view Page() {
  var listener = shortcuts.Listener()

  fn press(event: KeyEvent) {
    // The browser closes a filter's popup on Escape, unless a shortcut takes the key first.
    if event.key == "Escape" and not Window.find(".toolbar :popover-open", "id").is_empty() {
      return
    }

    if @listener.press(event, @commands) is some(shortcut) { run(shortcut) }
  }

  <div class="app" class.held-still={presses.is_holding} on.keydown={press(event)}>
    <Masthead/>
    <main class="workspace">
      <LessonTable/>
      <Overview/>
      <Panels on.key={press(value)}/>
    </main>
    <dialog.ConfirmDialog/>
    <toasts.ToastList/>
    <tooltips.Tooltips/>
  </div>
}

view Overview() {
  <aside class="side-panel overview sheet-of-paper" aria-label="Overview">
    <div class="panel-body">
      if desk.has_lost_work {
        <p class="alert warning">
          "Your saved timetable couldn't be read, so this is the original one."
        </p>
      } else if desk.is_save_unreadable {
        <p class="alert warning">
          "Your saved timetable can't be read any more. Your next change will save this one again."
        </p>
      }
      <ToFix/>
      <Glance/>
      <p class="hint">
        "Click any lesson's period to see where else it could go, and what that would disturb."
      </p>
    </div>
  </aside>
}
