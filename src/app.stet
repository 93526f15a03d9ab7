// The state of the editor, and what the user can do to it. It knows nothing about the screen.
import ./grid { Cell }

pub data App { cursor: Cell = Cell { column: 20, row: 0 } }

pub fn App.move_cursor(edit self, right: Int, up: Int) { @cursor = @cursor.moved(right, up) }
