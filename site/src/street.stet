// The row of houses that picks a feud, and the note that says how it's going.
import icons { Icon }
import ./edge { Side }
import ./game
import ./lane
import ./mode
import ./show
import ./study
import ./tries { Stars }
import ./visits
import ./wishes

pub view Street() {
  <nav class="street" aria-label="Brittle Lane">
    for number in 1..=lane.feud_count { <House number={number}/> }
    <button
      class="plain house"
      aria-current={if game.is_on_lane { "false" } else { "step" }}
      aria-label="Fresh batches"
      data-tip="Fresh batches, without end"
      on.click={visits.visit(show.progress.next_batch())}
    >
      <Icon name={icons.infinity}/>
    </button>
  </nav>
}

view House(number: lane.LaneNumber) {
  live stars = show.progress.stars(number)
  live score = if @stars > 0 { ", {@stars.with_noun("star", "stars")}" } else { "" }

  <button
    class="plain house"
    class.settled={@stars > 0}
    aria-current={if number == game.number { "step" } else { "false" }}
    aria-label="No. {number}, {lane.title(number)}{@score}"
    data-tip={lane.title(number)}
    on.click={visits.visit(number)}
  >
    <svg viewBox="0 0 32 30" aria-hidden="true">
      <path class="walls" d="M5 12 h22 v17 h-22 Z"/>
      <path class="roof" d="M1 13 L16 1 l6 4.8 V2 h4 v7 l5 4 Z"/>
      <text x="16" y="25.5">"{number}"</text>
    </svg>
    <StarRow stars={@stars}/>
  </button>
}

view StarRow(stars: Stars) {
  <span class="stars" aria-hidden="true">
    for index in 0..3 { <Icon name={icons.star} class.earned={index < stars}/> }
  </span>
}

pub view Note() {
  <div class="note" class.peace={show.is_at_peace} role="status">
    if show.is_at_peace {
      <h2>"Peace at last!" <StarRow stars={game.current_try.stars()}/></h2>
      <p>{praise()}</p>
    } else {
      <h2>{game.story.title}</h2>
      <p>{advice()}</p>
    }
  </div>
}

fn praise() -> Text {
  help = match game.current_try.help {
    :unaided => ""
    :shown_angle => " and one hint"
    :shown_scratch => " and both hints"
  }

  stars = game.current_try.stars().with_noun("star", "stars")
  "{stars}, for {game.current_try.presses.with_noun("press", "presses")}{help}."
}

fn advice() -> Text {
  if mode.studied_miss is some(miss) {
    return miss.explain(study.reason else return miss.summary())
  }

  if show.is_judged { return bad_news() }
  match game.current_try.help {
    :shown_scratch if game.current_try.puzzle.answer.scratch.length() == 0 =>
      "The answer is at {answer_degrees()}°, with no scratch at all."
    :shown_scratch => "The answer is the scratch from the hint, at {answer_degrees()}°."
    :shown_angle => "The answer is at {answer_degrees()}°. Does it need a scratch, and where?"
    :unaided if game.current_try.previous is not none =>
      "The red line is your last crack. {game.story.tip}"
    :unaided => game.story.tip
  }
}

fn answer_degrees() -> Int { game.current_try.puzzle.answer.turn * edge.degrees_per_notch }

fn bad_news() -> Text {
  shares = game.current_try.broken?.shares() else return ""
  pleased = Side.all.first_where(
    side => wishes.grievance(game.current_try.puzzle.wishes, shares, side) == 0
  )
  side = pleased
    else return "Neither of them is satisfied yet. Luckily, brittle can be melted back together."
  (happy, sore) = (game.story.speeches.on(side), game.story.speeches.on(side.other()))
  "{happy.neighbor.title} is delighted, but {sore.neighbor.title} isn’t satisfied yet."
}
