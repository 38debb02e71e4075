// What one player is shown of a duet.
import ./drawing
import ./duet { Duet, Outcome, Refusal, Tally }
import ./hearing
import ./night { Night }
import ./page { Block }
import ./sites { Site }
import ./valleys
import ./voice { Part }

pub type Occasion = arrival | look | move(Outcome)

pub fn compose(pair: Duet, part: Part, occasion: Occasion) -> List<Block> {
  // Unless a move was only held or refused, or ends the game, it has the player's own drawing.
  claim if occasion is not :move(:held | :refused(_) | :finished) {
    result.has(:picture(drawing.drawing_for(pair.tonight, part)))
  }

  claim every block in result {
    if block is :picture(sheet) { sheet == drawing.drawing_for(pair.tonight, part) }
  }

  // Both players know the valley's number, so no screen may look its map up by that.
  claim never uses valleys.numbered

  // What's heard of a breath is the same for either part.
  claim if occasion is :move(:breathed(breath)) {
    result.first() is some(:words(text)) and text == hearing.heard(breath)
  }

  match occasion {
    :arrival => arrive(pair, part)
    :look => look(pair, part)
    :move(outcome) => report(pair, part, outcome)
  }
}

// What a move's outcome is to one player. Their partner hears nothing of `:held` or `:refused`.
pub fn report(pair: Duet, part: Part, outcome: Outcome) -> List<Block> {
  match outcome {
    :refused(reason) => [:words(refusal_text(reason, part))]
    :held => [:words("Chosen. Waiting for the {part.other().name}.")]
    :breathed(breath) => [Block.words(hearing.heard(breath))] + look(pair, part)
    :dawned => [Block.words("You pull your coat close, and wait for the light.")] + look(pair, part)
    :night_fell(none) => arrive(pair, part)
    :night_fell(some(winner)) =>
      [Block.words("You chose differently, and `{winner.name}` won.")] + arrive(pair, part)
    :finished => [:words(farewell(pair.tally))]
  }
}

pub fn arrive(pair: Duet, part: Part) -> List<Block> {
  valley = pair.site.lore()
  var text = "=== {valley.name}, {subtitle(pair.site)} ===\n{valley.arrival}"
  if pair.site is :wild(made) and made.request is :marked(_) {
    text.add("\n\nA mark chose this valley.")
  }

  if valley.has_echo { text.add("\n\n{echo_warning}") }
  [Block.words(text)] + look(pair, part)
}

fn subtitle(site: Site) -> Text {
  match site {
    :old(number) => "valley {number} of {valleys.count}"
    :wild(made) => "a wild valley of depth {made.mark.depth}"
  }
}

const echo_warning = """
  These cliffs return each breath a turn late, from the same place on the other
  side of the valley, east for west. The animals follow that singer too. If you
  both sing an animal's pitch, it goes to the nearer.
  """

pub fn look(pair: Duet, part: Part) -> List<Block> {
  tonight = pair.tonight
  picture = Block.picture(drawing.drawing_for(tonight, part))
  if tonight.is_over() {
    return [
      :words("--- The fog lifts, and your two drawings lie one over the other. ---"),
      picture,
      :words(closing_words(pair)),
    ]
  }

  var heading = "--- Breath {tonight.breaths + 1}, with {tonight.count(:astray)} still out ---"
  if tonight.echo is some(echo) {
    heading.add("\nThe cliffs are about to return {hearing.summary(echo.sound)}.")
  }

  [:words(heading), picture, :words(prompt(part))]
}

const ways_on = "Type `next` to go on, `again`, or `wander` for a new wild valley of this depth."

fn closing_words(pair: Duet) -> Text {
  var lines: List<Text> = [verdict(pair.tonight, pair.site.lore())]
  if pair.site is :wild(made) {
    mark = made.mark.spelled()
    lines.push("This valley's mark is {mark}. To come back, or to send friends here,")
    lines.push("begin with `drone WORD {mark}` or `overtone WORD {mark}`.")
  }

  lines.push("To trade parts, both of you type `swap`.")
  lines.push(ways_on)
  lines.join("\n")
}

table prompt(part: Part) -> Str {
  :drone    => "Your drone: low, mid, high or rest. To move, add a stone: `mid 1`, `low h`."
  :overtone => "Your harmonic: 6, 8, 9, 10, 12 or rest."
}

fn refusal_text(reason: Refusal, part: Part) -> Text {
  match reason {
    :not_your_part => "That is for the {part.other().name} to choose.\n{prompt(part)}"
    :no_such_stone => "There's no such stone in this valley."
    :night_is_over => "This night is over.\n{ways_on}"
    :night_is_not_over => "The night isn't over. To give it up, both of you choose `dawn`."
  }
}

fn verdict(tonight: Night, valley: valleys.Lore) -> Text {
  safe = tonight.count(:safe)
  breaths = tonight.breaths.with_noun("breath", "breaths")
  if safe < tonight.herd.size {
    return "{safe} of {tonight.herd.size} came home, in {breaths}. There is a way to bring them all."
  }

  "Every one is home, in {breaths}. An old song does it in {valley.old_song_breaths}."
}

fn farewell(tally: Tally) -> Text {
  last_look = if tally.safe == tally.strays {
    "You count them twice by the light from the door, and nobody is missing."
  } else {
    "You count them twice, and leave the gate a little open for the rest."
  }

  """
    === The way home ===
    {tally.safe} of {tally.strays} came home, in {tally.breaths.with_noun("breath", "breaths")}.
    {last_look}
    Inside there is salted milk tea, and it's good on the throat.
    Far up the valley, the cliffs finish your song, and are quiet.
    """
}
