// heatsheet FOLDER
//
// Finds the lowest water temperature that keeps every room of a house warm.
import cli
import io
import screen_io { ScreenIo }
import system
import terminal
import extra/term_ui as ui
import ./app { App }
import ./saved
import ./storage { Storage }
import ./view

// Finds the lowest water temperature that keeps every room warm. The house is kept in FOLDER, which
// is made if it isn't there.
data Options { folder: cli.File }

Options is cli.Cli { folder as "FOLDER" }

// How long the program has to finish after a signal such as SIGTERM.
const time_to_stop = 5s

// How soon a change is saved, and how often a save that failed is tried again.
const save_interval = 250ms

// The last two are the only ways to change a file, and each has claims about what it may replace.
claim never uses files except [files.read, io.sync_parent, Storage.save, Storage.add_file]

type State { app: App, files: Storage }

fn autosave(edit state: State) {
  if not state.files.holds(state.app.plan) and ui.every("save", save_interval) {
    state.app.save_problem = none
    state.files.save(state.app.plan) catch failure { state.app.save_problem = failure.message }
  }
}

fn save_comparison(files: Storage, contents: Str) -> Text {
  name = files.add_file("comparison", "txt", contents) catch failure {
    return "The comparison wasn't saved: {failure.message}"
  }

  "Saved as {name}, in the house's folder."
}

// Takes over the terminal, runs the view until it ends, and then puts the terminal back.
fn run_on_screen(edit state: State) -> ui.Ending {
  (ending, received) = terminal.full_screen(time_to_stop, screen => with ScreenIo = screen.io() {
    ui.run(edit state, (edit draft, edit provider) => with ui.View = edit provider {
      view.show(edit draft.app, contents => save_comparison(draft.files, contents))
      autosave(edit draft)
    })
  })

  // If a signal stopped the program, it exits by that signal once main has returned.
  if received is some(signal) { Signals.exit_with_signal(signal) }
  ending
}

// If the house can't go in its own file, it goes in another, or as a last resort to the terminal.
fn save_at_exit(edit state: State) {
  // A run that changed nothing writes nothing.
  claim if not old state.app.has_changed {
    Storage.save never called and Storage.add_file never called
  }

  // After a change, it only ends quietly if the plan is in the house's file.
  claim if old state.app.has_changed and succeeds {
    any Storage.ensure_saved(_, kept) returned _ { kept == state.app.plan }
  }

  if not state.app.has_changed { return }
  state.files.ensure_saved(state.app.plan) catch failure {
    contents = saved.encode(state.app.plan)
    name = state.files.add_file("unsaved", "json", contents) catch _ {
      Console.print(contents)
      fail storage.Failure { message: "{failure.message}, so the house is printed above" }
    }

    fail storage.Failure { message: "{failure.message}, so your version is in {name}" }
  }
}

fn report(failure: storage.Failure) -> u8 {
  io.report(1, "heatsheet: {system.unquoted_line(failure.message)}")
}

fn main() -> u8 {
  options = cli.read<Options>("heatsheet") catch e { return cli.report(e) }
  (files, current) = storage.open(options.folder.path()) catch failure { return report(failure) }
  var state = State { app: App.new(current), files }
  code = match run_on_screen(edit state) {
    :quit => u8(0)
    :interrupted => 130  // as a shell reports Ctrl-C
  } catch e {
    io.report(1, "heatsheet: can't use the terminal: {e}")
  }

  save_at_exit(edit state) catch failure { return report(failure) }
  code
}
