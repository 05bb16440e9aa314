// Editing a cell in place: a field to type in, over a list that says who's free in that period.
import extra/data_table { FilterOption }
import extra/data_table/grid
import widgets/combobox
import ./availability { availability_of }
import ./columns { Field, matching, named_in_full }
import ./cursor
import ./desk
import ./rows { Row }
import ./sheet
import ./wording { lesson_name, resource_named }

pub view CellEditor(editing: grid.Editing<Row>) {
  var typed = cursor.first_letter
  live current = sheet.cell_text(editing.record, Field.named(editing.column.field))
  live matches = matching(editing.options, @typed)
  live list = combobox.choices(
    @matches,
    mode: if @typed.is_blank() { :suggest } else { :auto_highlight },
    on.pick: pick(value),
  )

  fn pick(option: FilterOption) {
    cursor.state.set_text(option.value)
    _ = cursor.state.keep()
    cursor.focus()
  }

  // Escape and Tab go on to the grid, which ends the edit.
  fn press(event: KeyEvent) {
    match event.key {
      "Escape" => {}
      "Tab" => if @list.active is some(at) { cursor.state.set_text(@matches[at].value) }
      else => if @list.press(event) { event.stop_propagation() }
    }
  }

  // However the cell is left, the grid keeps the value that it was last given. That's the cell's
  // own, unless another name has been typed in full.
  fn set_value_to_keep() {
    option = named_in_full(editing.options, @typed)
      else named_in_full(editing.options, @current)
      else panic("a cell shows one of its column's names")
    cursor.state.set_text(option.value)
  }

  // The grid has guessed a value from the first letter, which mustn't be kept.
  task show_choices {
    set_value_to_keep()
    @list.open()
  }

  // A phone may switch to another tab or app without taking the focus from the field.
  task keep_when_hidden {
    await Window.wait_for(["visibilitychange"])
    _ = cursor.state.keep()
  }

  <div class="cell-editor" on.mousedown={event.stop_propagation()}>
    <input
      id={cursor.state.editor_id}
      role="combobox"
      autocomplete="off"
      aria-label="New {editing.column.label.lower_ascii()}"
      aria-autocomplete="list"
      aria-expanded={@list.is_showing}
      aria-controls={@list.id}
      aria-activedescendant={@list.active_id}
      placeholder={@current}
      value={edit @typed}
      on.input={
        set_value_to_keep()
        @list.start_over()
      }
      on.keydown={press(event)}
      on.blur={_ = cursor.state.keep()}
    />
    <combobox.Listbox list={@list} no_options="Nothing has that name." popup_class="choices">
      view row(option) {
        <Choice editing={editing} option={option} is_current={option.label == @current}/>
      }
    </combobox.Listbox>
  </div>
}

view Choice(editing: grid.Editing<Row>, option: FilterOption, is_current: Bool) {
  <span class.current-choice={is_current}>{option.label}</span>

  resource = resource_named(option.label) else return

  match availability_of(resource, editing.record.id, desk.week) {
    :free => <small class="success">"Free"</small>
    :off => <small class="warning">"Time off"</small>
    :busy(other) => <small class="muted">"Has {lesson_name(other)}"</small>
  }
}
