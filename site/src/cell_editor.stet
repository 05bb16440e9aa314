// Editing a cell in place: a field to type in, over a list that says who's free in that period.
import extra/data_table { FilterOption }
import extra/data_table/grid
import widgets/combobox
import ./availability { availability_of }
import ./columns { matching }
import ./desk
import ./lesson { Resource }
import ./rows { Row }
import ./school { Class, Room, Teacher }
import ./sheet
import ./wording { lesson_name }

pub view CellEditor(cursor: grid.cursor<Row>, editing: grid.Editing<Row>) {
  var typed = letter_guessed_from(editing)
  var keys_heard = Set.of([letter_guessed_from(editing)])
  live current = sheet.cell_text(editing.record, editing.column.field)
  live matches = matching(editing.options, @typed)
  live list = combobox.choices(
    @matches,
    mode: if @typed.is_blank() { :suggest } else { :auto_highlight },
    on.pick: pick(value),
  )

  fn pick(option: FilterOption) {
    cursor.set_text(option.value)
    _ = cursor.keep()
    sheet.focus()
  }

  // Escape and Tab go on to the grid, which ends the edit.
  fn press(event: KeyEvent) {
    @keys_heard.add(event.key.lower_ascii())
    match event.key {
      "Escape" => {}
      "Tab" => if @list.active is some(at) { cursor.set_text(@matches[at].value) }
      else => if @list.press(event) { event.stop_propagation() }
    }
  }

  // If the grid's guess didn't give the first key away, this field only hears it come up.
  fn release(key: Str) {
    if key.char_count() == 1 and not @keys_heard.has(key.lower_ascii()) { @typed = "{key}{@typed}" }
  }

  // The grid guesses a value from the first letter. That's put back, so that leaving the field
  // without picking changes nothing.
  task show_choices {
    if editing.options.first_where(it => it.label == @current) is some(option) {
      cursor.set_text(option.value)
    }

    @list.open()
  }

  <div class="cell-editor" on.mousedown={event.stop_propagation()}>
    <input
      id={cursor.editor_id}
      role="combobox"
      autocomplete="off"
      aria-label="New {editing.column.label.lower_ascii()}"
      aria-autocomplete="list"
      aria-expanded={@list.is_showing}
      aria-controls={@list.id}
      aria-activedescendant={@list.active_id}
      placeholder={@current}
      value={edit @typed}
      on.input={@list.start_over()}
      on.keydown={press(event)}
      on.keyup={release(event.key)}
      on.blur={_ = cursor.keep()}
    />
    <combobox.Listbox list={@list} no_options="Nothing has that name." popup_class="choices">
      view row(option) {
        <Choice editing={editing} option={option} is_current={option.label == @current}/>
      }
    </combobox.Listbox>
  </div>
}

// The grid keeps the key that begins an edit to itself, but guesses a value that starts with it.
// This is empty if there's no sign of such a guess.
fn letter_guessed_from(editing: grid.Editing<Row>) -> Text {
  guess = editing.options.first_where(it => it.value == editing.text)
    else panic("an edit begins with one of its column's values")
  if guess.label == sheet.cell_text(editing.record, editing.column.field) { return "" }
  guess.label.first_bytes(1).lower_ascii()
}

view Choice(editing: grid.Editing<Row>, option: FilterOption, is_current: Bool) {
  <span class.current-choice={is_current}>{option.label}</span>

  resource = resource_for(editing.column.field, option.value) else return

  match availability_of(resource, editing.record.id, desk.week) {
    :free => <small class="success">"Free"</small>
    :off => <small class="warning">"Time off"</small>
    :busy(other) => <small class="muted">"Has {lesson_name(other)}"</small>
  }
}

fn resource_for(field: Str, value: Str) -> Resource? {
  match field {
    "class" => :class(try Class.from_name(value))
    "teacher" => :teacher(try Teacher.from_name(value))
    "room" => :room(try Room.from_name(value))
    else => none
  }
}
