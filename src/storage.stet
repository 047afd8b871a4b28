// Keeps a plan in a folder of its own.
import io
import ./house { House }
import ./plan { Plan }
import ./saved

const house_file = "house.json"

pub data Failure { message: Text }

pub type Storage {
  folder: Path,
  // The plan that was last read or saved, or none after a save that may or may not have worked.
  stored: Plan?,
  // What this run has read or may have written. Anything else in the file is someone else's work.
  expected: List<List<u8>>,
}

// A folder with no house in it gives an empty one. Nothing is written until that's changed.
pub fn open(folder: Path) -> (Storage, Plan) {
  bytes = io.read("{folder}/{house_file}") catch e {
    if e.reason is not :missing { fail Failure { message: "{e}" } }
    empty = Plan.new(House.new())
    return (Storage { folder, stored: empty, expected: [] }, empty)
  }

  current = saved.decode(bytes) catch invalid {
    fail Failure { message: "{house_file} isn't valid: {invalid.reason}" }
  }

  (Storage { folder, stored: current, expected: [bytes] }, current)
}

pub fn Storage.holds(self, current: Plan) -> Bool { @stored is some(stored) and stored == current }

// Replaces the house's file, unless another program has changed it.
pub fn Storage.save(edit self, current: Plan) {
  claim never uses files except [io.make_folders, io.update]

  // A plan only counts as saved once it has been written, so a save that failed is tried again.
  claim if succeeds { @stored == some(current) and io.update returned _ } else { @stored is none }

  bytes = saved.encode(current).into_bytes()
  @stored = none
  {
    io.make_folders(@folder)
    io.update("{@folder}/{house_file}", wait: 2s, f: found => {
      claim if succeeds and found is some(contents) {
        contents == result or (old @expected).any(known => known == contents)
      }

      // A save that's refused gives no right to replace anything later.
      claim if fails { @expected == old @expected }

      if found is some(contents)
          and contents != bytes
          and not @expected.any(known => known == contents) {
        fail Failure { message: "another program has changed {house_file}" }
      }

      // From here on, even a save that fails may have replaced the file.
      @expected.push_unique(bytes)
      bytes
    })
  } catch io.Error(e) {
    fail Failure { message: "{e}" }
  }

  (@stored, @expected) = (current, [bytes])
}

// Saves the plan, unless the file has it already. Unlike `holds`, this looks at the file, which
// another program may have changed or deleted.
pub fn Storage.ensure_saved(edit self, current: Plan) {
  claim if succeeds {
    any saved.decode(_) returned found { found == current }
      or any Storage.save(_, written) returned _ { written == current }
  }

  // If the file can't be read, `save` writes it if it's missing, and otherwise says what's wrong.
  file: Path = "{@folder}/{house_file}"
  is_there = (saved.decode(io.read(file)) == current) catch _ { false }
  if not is_there { return @save(current) }

  // A save that failed late may have put it there without making it durable.
  if not @holds(current) {
    io.sync_parent(file) catch e { fail Failure { message: "{e}" } }
  }
}

// Saves a new file such as comparison-3.txt, with the first number that's free, and returns its
// name.
pub fn Storage.add_file(self, stem: Str, extension: Str, contents: Str) -> Text {
  claim never uses files except [io.make_folders, io.save_new]

  io.make_folders(@folder) catch e { fail Failure { message: "{e}" } }
  var number = 1
  loop {
    name = "{stem}-{number}.{extension}"
    io.save_new("{@folder}/{name}", contents, wait: 2s) catch e {
      if e.reason is not :exists { fail Failure { message: "{e}" } }
      number += 1
      continue
    }

    return name
  }
}
