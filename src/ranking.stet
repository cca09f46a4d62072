// The order of a search's matches.
import bytes { Bytes }

// A record's place in the order. It's still a place once the record has changed or gone.
pub data Position { id: Text }
pub Position is Bytes { is_saved = false }
