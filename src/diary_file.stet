// Keeps the diary in a file. Each entry is saved as the adjustments that make it, and is read by
// making them again, so a file can't bring in an arrangement that the game wouldn't allow.
import io
import json { Json }
import ./arrangement { Adjustment, Arrangement }
import ./diary { Diary }

const max_file_bytes = 1_000_000

// The field's name is what tells a diary from other JSON.
data SavedDiary { table_nine_diary: List<List<Adjustment>> }

SavedDiary is Json { is_saved = true }

table Damage  | message: LogLine {
  not_a_diary | "this isn't a diary"
  not_allowed | "this holds an arrangement that the game doesn't allow"
}

pub type DamagedFile { path: Text, damage: Damage }

pub DamagedFile is Shown {
  fn text(self) -> LogLine { "{@path}: {@damage.message}" }
}

fn encode(diary: Diary) -> Text {
  saved = SavedDiary { table_nine_diary: diary.arrangements().map(each => each.changes()) }
  "{json.encode(saved)}\n"
}

fn decode(contents: [u8]) -> Diary {
  var diary = Diary()
  if contents.is_empty() { return diary }
  saved = json.decode_saved<SavedDiary>(contents) catch _ { fail Damage.not_a_diary }
  for adjustments in saved.table_nine_diary {
    var arrangement = Arrangement.as_found()
    for adjustment in adjustments {
      arrangement = arrangement.adjusted(adjustment) catch _ { fail Damage.not_allowed }
    }

    diary.enter(arrangement)
  }

  diary
}

fn diary_in(path: Path, contents: [u8]) -> Diary {
  decode(contents) catch damage { fail DamagedFile { path: "{path}", damage } }
}

pub fn load(path: Path) -> Diary {
  contents = io.read(path, max_file_bytes) catch io.Error { reason: :missing, .. } {
    return Diary()
  }

  diary_in(path, contents)
}

// This adds to what the file holds now, since another game may have saved to it meanwhile.
pub fn save(path: Path, diary: Diary) {
  io.update(path, max_file_bytes, contents => {
    var merged = diary_in(path, contents else [])
    merged.merge(diary)
    encode(merged).into_bytes()
  })
}
