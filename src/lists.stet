// Which version of the species list a record uses. A list goes by how many revisions it has had.
import ./revisions
import ./sheet { BadRow }

// The revisions' files, oldest first.
pub data Adoption { files: List<Text> }

// Reads a `recorded_under` cell. A misplaced one may be a hidden location, so no message shows it.
pub fn Adoption.list_called(self, cell: Str) -> Size {
  if cell == "none" { return 0 }
  if not @files.any(file => revisions.is_called(file, cell)) {
    fail BadRow { message: "recorded_under must be a revision's file, none or empty" }
  }

  revisions.find(@files, cell) + 1
}
