// Saves the diary when it has something new, and warns the player if that fails.
import io
import ./diary { Diary }
import ./diary_file

// Each of these is followed by the reason.
pub const retry_warning = "table-nine: the diary wasn't saved, and the next RESUME will try again: "

pub const lost_warning =
  "table-nine: the diary still wasn't saved, so its newest entries are lost: "

pub type Saver {
  // Without a path, no file is read or written.
  pub readonly path: Path?,

  // The diary as it was when it was last loaded or saved.
  pub readonly saved: Diary,
}

pub fn Saver.open(path: Path?) -> Saver {
  saved = if path is some(file) { diary_file.load(file) } else { Diary() }
  Saver { path, saved }
}

// This doesn't touch the file if there's nothing to save.
pub fn Saver.save(edit self, diary: Diary, warning: Str) {
  path = @path else return
  if diary == @saved { return }
  diary_file.save(path, diary) catch e {
    io.print_error("{warning}{e}")
    return
  }

  @saved = diary
}
