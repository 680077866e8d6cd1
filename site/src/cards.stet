// Each neighbor's card has their face, their wishes, and how the latest break measured up.
import icons { Icon }
import ./acts { Act }
import ./edge { Side }
import ./game
import ./mode
import ./portrait { Portrait }
import ./share { Both, Share }
import ./show
import ./slab { NutKind, grams }
import ./wishes { Mood, Wish }

// The shares that the cards show, which outside Study are the latest that the neighbors have seen.
live judged_shares = if mode.is_studying {
  mode.studied_miss?.broken.shares()
} else if show.is_judged {
  game.current_try.broken?.shares()
} else {
  game.current_try.previous?.shares()
}

table mood_word(mood: Mood) -> Str {
  0       => "Scowling"
  1..=29  => "Still fuming"
  30..=44 => "Grumbling"
  45..=99 => "Softening"
  else    => "Delighted"
}

fn mood_for(shares: Both<Share>?, side: Side) -> Mood {
  given = shares else return 0
  wishes.mood(wishes.grievance(game.current_try.puzzle.wishes, given, side))
}

// A face changes gradually, from how the try before left it.
fn drawn_mood(side: Side) -> F64 {
  before = F64(mood_for(game.current_try.previous?.shares(), side))
  after = F64(mood_for(@judged_shares, side))
  progress = if mode.is_studying { 1.0 } else { Act.reacting.eased(show.seconds) }
  (before + (after - before) * progress) / 100.0
}

// Whether the break that the cards show is the one on the board.
live shows_break = show.is_judged or mode.is_studying

pub view Card(side: Side) {
  live speech = game.story.speeches.on(side)
  live mood = mood_for(@judged_shares, side)

  <section
    class="neighbor {side.name}"
    class.delighted={@mood == wishes.delighted}
    aria-label={@speech.neighbor.title}
  >
    <header>
      <Portrait who={@speech.neighbor} mood={drawn_mood(side)}/>
      <div>
        <h2>{@speech.neighbor.title}</h2>
        <p class="mood">{mood_word(@mood)}</p>
      </div>
    </header>
    if show.is_at_peace {
      <div class="hearts" aria-hidden="true">
        for _ in 0..4 { <Icon name={icons.heart}/> }
      </div>
    }
    <q>
      if show.is_at_peace { {@speech.apology} } else { {@speech.complaint} }
    </q>
    <ul aria-label="Wishes">
      for index, wish in game.current_try.puzzle.wishes.on(side) key index {
        <WishRow wish={wish} side={side}/>
      }
    </ul>
    <Reading side={side}/>
  </section>
}

view WishRow(wish: Wish, side: Side) {
  <li>
    if wish.nut() is some(kind) {
      <span class="nut {kind.name}"></span>
    } else {
      <Icon name={icons.weight}/>
    }
    <strong>{wish.wording()}</strong>
    if @judged_shares is some(shares) {
      <small class={if wish.excess(shares, side) == 0 { "met" } else { "missed" }}>
        if not @shows_break { "Last try: " }
        {wish.verdict(shares, side)}
      </small>
    }
  </li>
}

// Before a press, this helps a player who can't guess a weight by eye.
view Reading(side: Side) {
  <p class="reading">
    if @shows_break and @judged_shares is some(shares) {
      "Got {listing(shares.on(side))}"
    } else {
      "On this side of the edge: {grams(game.straight_cut.on(side))}"
    }
  </p>
}

fn listing(share: Share) -> Text {
  kinds = NutKind.all.filter(kind => share.count(kind) > 0)
  nuts = kinds.map(kind => share.count(kind).with_noun(kind.name, kind.plural))
  "{grams(share.weight)} with {if nuts.is_empty() { "no nuts" } else { nuts.join(", ") }}"
}
