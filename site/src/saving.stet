// Keeps each feud's try in the browser. Each has a key of its own, so one that's damaged spoils no
// other, and tabs on different feuds don't write over each other.
import json
import ./kept_try { KeptTry }
import ./progress { FeudNumber }
import ./puzzle { Puzzle }
import ./tries { Try }

// What the browser has refused to save, which then lasts as long as the page. A try that has ended
// is none.
var unsaved = Map<Int, Text?>()

fn key(number: Int) -> Text { "try/{number}" }

// A try that has ended never has to wait, since removing it only makes room.
pub fn keep(number: FeudNumber, played: Try, must_wait: Bool = false) {
  @unsaved[number] = kept_try.of(played).map(kept => json.encode(kept))
  for waiting, text in copy @unsaved {
    if must_wait and text is not none { continue }
    if Storage.set(:local, key(waiting), text) { _ = @unsaved.swap_remove(waiting) }
  }
}

// The try that's under way, or else a blank one.
pub fn take_up(number: FeudNumber, given: Puzzle) -> Try {
  text = @unsaved.get(number) else Storage.get(:local, key(number))
  kept = json.try_decode<KeptTry>(text else return Try(given)) else return Try(given)
  kept_try.take_up(given, kept) else Try(given)
}
