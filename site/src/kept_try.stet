// What's kept of a try while the player is away. It has no crack, since a press can be made again.
import json { Json }
import ./edge { Turn }
import ./puzzle { Puzzle, Setup }
import ./scratch { Origin, Scratch }
import ./tries { Help, Try }
import ./vector { Vector }

pub data KeptTry {
  setup: KeptSetup,
  help: Help,
  presses: Int,
  last_press: KeptSetup?,
  // The misses before the last press, oldest first. A try that was saved before Study has none.
  earlier_misses: List<KeptSetup> = [],
}

pub KeptTry is Json { is_saved = true }

// A scratch that was saved with no origins counts as drawn where it lies.
pub data KeptSetup { nicks: List<Vector>, turn: Turn, origins: List<Origin> = [] }
pub KeptSetup is Json

fn KeptSetup.new(groove: Scratch, turn: Turn) -> KeptSetup {
  KeptSetup { nicks: groove.nicks, turn, origins: groove.origins }
}

// A win ends the try, so there's then nothing to keep.
pub fn of(played: Try) -> KeptTry? {
  claim (result is none) == played.is_won()

  if played.is_won() { return none }
  var misses = played.misses.map(miss => KeptSetup(miss.scratch, miss.turn))
  last_press = misses.pop()
  KeptTry {
    setup: KeptSetup(played.scratch, played.turn),
    help: played.help,
    presses: played.presses,
    last_press,
    earlier_misses: misses,
  }
}

// Nobody has made more than this, which would take thirty years at one a second.
const most_presses = 1_000_000_000

// Takes up a try again, with the slab whole. Returns none if no player could have made it.
pub fn take_up(given: Puzzle, kept: KeptTry) -> Try? {
  claim if result is some(played) { played.is_whole() and identical(of(played), some(kept)) }

  if kept.presses > most_presses { return none }
  if kept.last_press is none and not kept.earlier_misses.is_empty() { return none }
  var pressed = copy kept.earlier_misses
  if kept.last_press is some(last) { pressed.push(last) }
  now = try kept.setup.setup_on(given)
  tries.resume(given, now, kept.help, kept.presses, try setups_on(given, pressed))
}

// Returns none unless a player could have made this scratch on the puzzle's slab.
fn KeptSetup.setup_on(self, given: Puzzle) -> Setup? {
  groove =
    try scratch.of_nicks(@nicks, given.answer.scratch.allowance, given.slab, origins: @origins)
  Setup { scratch: groove, turn: @turn }
}

fn setups_on(given: Puzzle, all_kept: [KeptSetup]) -> List<Setup>? {
  claim (result is not none) == every kept in all_kept { kept.setup_on(given) is not none }
  claim if result is some(setups) {
    setups.size == all_kept.size
      and every i, setup in setups { identical(all_kept[i].setup_on(given), some(setup)) }
  }

  var setups = List<Setup>()
  for kept in all_kept { setups.push(try kept.setup_on(given)) }
  setups
}

// Whoever leaves before a win comes back to just what Try again would have left them. So the next
// press breaks the slab the same way, and earns the same stars.
pub proof fn leaving_changes_nothing(played: Try) {
  require not played.is_won() and played.presses <= most_presses
  claim of(played) is some(kept)
    and take_up(played.puzzle, kept) is some(back)
    and identical(
      (back.puzzle, back.scratch, back.turn),
      (played.puzzle, played.scratch, played.turn),
    )
    and (back.presses, back.help) == (played.presses, played.help)
    and identical(back.misses, played.misses)
    and back.previous == (if played.is_whole() { played.previous } else { played.broken })
}
