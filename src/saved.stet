// What's kept from one sitting to the next. It has no results, stars or wins, so a file can't
// lie about them: they're worked out again from the calls.
import json { Json }
import ./traffic { Call }

// No field has a default, so that some other JSON file isn't taken for a new game and overwritten.
pub data SavedGame { level_index: Size, levels: List<SavedLevel> }

pub data SavedLevel {
  has_seen_bump: Bool,
  has_found_cause: Bool,
  hints_taken: Size,
  calls: List<Call>,
}

pub SavedGame is Json { is_saved = true }

pub fn encode(game: SavedGame) -> List<u8> { json.encode(game).into_bytes() }

pub fn decode(contents: [u8]) -> SavedGame? {
  json.decode_saved<SavedGame>(contents) catch _ { return none }
}

claim every game: SavedGame { decode(encode(game)) == game }
