// Loads a game and keeps it saved. After any trouble with the file, it's left alone for the rest of
// the sitting, and the game plays on.
import file_changes { Snapshot }
import io
import ./file_lock
import ./game { Game }
import ./saved

// A file that this game is saving in. `expected` is what it held when it was last read or written.
type SaveFile { path: Path, expected: Snapshot }

// A game, from when the program starts until it ends.
pub type Sitting { pub game: Game, file: SaveFile? = none }

// Loads the saved game, or begins a new one if the file is missing, damaged or unreadable.
pub fn Sitting.open(save_path: Path?) -> Sitting {
  path = save_path else return Sitting { game: Game.new() }
  found = read(path) catch _ { return Sitting { game: Game.new() } }
  loaded = if found.bytes is some(contents) { decode(contents) } else { Game.new() }
  game = loaded else return Sitting { game: Game.new() }
  if found.bytes is not none {
    file_lock.acquire(path) catch _ { return Sitting { game } }
  }

  // Saving at once shows a file that can't be written, before the player has anything to lose.
  var sitting = Sitting { game, file: SaveFile { path, expected: found } }
  sitting.save()
  sitting
}

pub fn Sitting.is_saving(self) -> Bool { @file is not none }

pub fn Sitting.save_changes(edit self) {
  if @file is some(file) and file.expected.bytes != encode(@game) { @save() }
}

fn Sitting.save(edit self) {
  edit file = @file else return
  file.write(encode(@game)) catch _ {
    @file = none
    file_lock.release()
  }
}

// Fails if something else has changed the file.
fn SaveFile.write(edit self, take contents: List<u8>) {
  @expected.replace_if_unchanged(@path, contents)
  @expected = Snapshot { bytes: contents }
  file_lock.renew(@path)
}

fn encode(game: Game) -> List<u8> { saved.encode(game.saved()) }
fn decode(contents: [u8]) -> Game? { Game.restore(try saved.decode(contents)) }

// A pipe or a device might never come to an end, so only a plain file is read.
fn read(path: Path) -> Snapshot {
  if io.stat(path) is some(stat) and stat.kind != :file { fail io.error(path, :not_file) }
  file_changes.snapshot(path)
}
