// The dialog in which a form is filled in.
import extra/term_ui as ui
import extra/tui { Run, Style }
import ./app { App }
import ./form { Field, Form }
import ./sheet { assess }
import ./widgets { cell }
import ./words

pub fn show(edit state: App) {
  outcome = outcome_line(state)
  edit editor = state.editor else return
  title = editor.form.title
  var is_accepted = false, is_canceled = false
  ui.dialog("form", title, width: :fixed(70), () => {
    var hint = ""
    for at in 0..editor.form.entries.size {
      field = editor.form.entries[at].field
      if not editor.form.asks_for(field) { continue }
      if entry_row(edit editor.form, at) { is_accepted = true }
      if ui.has_focus(field.name) { hint = hint_for(field) }
    }

    ui.separator()
    ui.text(hint, style: widgets.muted)
    ui.styled_text([outcome])
    ui.label("type to replace a value  ↑↓ field  enter accept  escape cancel", style: widgets.muted)
    if ui.is_pressed(:escape) { is_canceled = true }
  })

  if is_canceled { state.editor = none }
  if is_accepted {
    state.accept_form()
    if state.editor?.refusal is some(refusal) { ui.focus(refusal.field.name) }
  }
}

// Says what an upgrade would do as it's typed, or why the form was refused.
fn outcome_line(state: App) -> Run {
  editor = state.editor else return cell(" ")
  next = editor.applied_to(state.plan) catch refusal {
    return if editor.refusal == some(refusal) {
      cell(refusal.message, widgets.bad)
    } else {
      cell(" ")
    }
  }

  if editor.subject is not :upgrade(_, _) { return cell(" ") }
  tried = next.tried()
  cell("With this: {words.outcome_text(tried, assess(tried))}.", widgets.good)
}

// Returns true at Enter.
fn entry_row(edit filled: Form, at: Size) -> Bool {
  field = filled.entries[at].field
  var is_entered = false
  ui.row(gap: 1, () => {
    style = if ui.has_focus(field.name) { widgets.accent } else { widgets.plain }
    ui.label(field.label, style: style, width: :fixed(22))
    if field is :beyond {
      is_entered = chooser(edit filled)
    } else {
      edit entry = filled.entries[at]
      is_entered = ui.text_input(field.name, edit entry.typed, placeholder: entry.current)
    }
  })

  is_entered
}

// Returns true at Enter.
fn chooser(edit filled: Form) -> Bool {
  var is_entered = false
  ui.control(Field.beyond.name, width: :fill, has_focus => {
    ui.label("‹ {filled.choices[filled.chosen].name} ›", style: Style { reverse: has_focus })
    if ui.is_pressed(:left) { filled.step_choice(-1) }
    if ui.is_pressed(:right) or ui.is_pressed(:char(' ')) { filled.step_choice(1) }
    is_entered = ui.is_pressed(:enter)
  })

  is_entered
}

table hint_for(field: Field) -> Str {
  :title       => "Whatever you'll know it by."
  :temperature => "Living room 20, bedroom 18, bathroom 22. Or type unheated."
  :volume      => "You can multiply, as in 4 x 5 x 2.6."
  :air_changes => "With drafts. Often 0.5, or 1 to 1.5 for a kitchen or bathroom."
  :recovery    => "0 unless the air passes through a heat recovery unit (WTW)."
  :beyond      => "Choose with ← and →. Enter a wall between two rooms just once."
  :space_at    => "On the cold day. A crawl space or an attic is often about 5."
  :wall_area   => "Windows and doors included. You can multiply, as in 5.4 x 2.6."
  :wall_u      => "Bare cavity 1.9, filled 0.55, inner wall 2.2. Or type Rc 3.5."
  :window_area => "Frame included. It's taken off the wall's area for you."
  :window_u    => "Single glass 5.2, double 2.8, HR++ 1.2, triple 0.7, a door 3.4."
  :watts       => "From its data sheet, at 75/65/20 °C (also called ΔT 50)."
  :exponent    => "About 1.3 for a panel radiator, or 1.1 if it has fans."
  :outside     => "Your cold day. Dutch heating is usually designed for -10."
  :ground      => "The soil below a solid floor. Often about 9."
  :neighbors   => "Beyond a party wall. 15 allows for them being away."
  :coolest     => "The lowest that your pump can be set to."
  :hottest     => "The highest that your pump can make on the cold day."
  :drop        => "How much the water cools in the radiators. Often 5."
}
