// Someone at the keyboard, for the tests in this folder. A Session runs the view with no terminal.
import extra/term_ui as ui
import extra/tui
import ../app { App }
import ../fixtures { squeezed, squeezed_lines }
import ../house { House }
import ../plan { Plan }
import ../report
import ../view

pub data User { state: App, session: ui.Session }

pub fn User.new(take home: House = House.new()) -> User { User.with_plan(Plan.new(home)) }

pub fn User.with_plan(take current: Plan) -> User {
  User { state: App.new(current), session: ui.Session.new((80, 24)) }
}

pub fn User.render(edit self) -> tui.Frame {
  edit state = @state
  @session.render((edit provider) => with ui.View = edit provider {
    view.show(edit state, _ => "Saved.")
  })
}

// Types the keys, and returns the screen with single spaces between its words.
pub fn User.press(edit self, keys: Str) -> Text {
  _ = @render()
  @session.send_keys(keys, uses_alt: false)
  squeezed_lines(@render().text()).join("\n")
}

pub fn User.saved_comparison(self) -> Text {
  squeezed(report.comparison_text(@state.plan, @state.comparison))
}
