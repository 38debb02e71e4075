// What a player is told about how to play.
import ./camp { Denial }
import ./voice { Drone, Harmonic, Part }

pub const welcome = """
  O N E   V O I C E   I N   T H E   F O G

  Night in Tuva. Fog has filled the valleys, and some of the herd is still out.
  You and one other player are a single herder, who will sing them home.

  In khoomei, Tuvan throat singing, one singer holds a low drone and draws a
  clear high overtone out of it. One of you is that drone, and sees the land.
  The other is the overtone, and sees the animals. You can't talk.

  {how_to_join}
  """

// This gives no example of a word, since every pair would copy it.
pub const how_to_join = """
  Type `drone` or `overtone` to sing with whoever comes. To meet a friend,
  make up a word that others won't guess, and both type it after your part.
  `help` has more.
  """

pub fn waiting_for(part: Part, word: Str?) -> Text {
  agreed = word else return "You listen for someone to sing the {part.name}..."
  "You listen for your friend, who should type `{part.name} {agreed}`..."
}

pub const bad_mark = """
  That isn't a mark. A mark is a depth from 1 to 6, a hyphen and eight digits,
  as in `2-05813947`. It goes after your word.
  """

pub fn denial_text(denial: Denial, part: Part) -> Text {
  match denial {
    :seat_taken => "Somebody is already singing the {part.name} by that word."
    :has_seen_other_part =>
      "You have seen this night as the {part.other().name}. Until it ends, that is your part."
    :marks_differ => "Your friend gave a different mark. To sing their valley, leave yours out."
  }
}

pub fn offer_made(to: Part) -> Text { "You have offered to trade parts with the {to.name}." }

pub fn offer_from(part: Part) -> Text {
  "The {part.name} offers to trade parts. To accept, type `swap`."
}

pub fn trade_agreed(is_ending: Bool) -> Text {
  if is_ending { return "You have agreed to trade parts." }

  """
    You have agreed to trade parts. The trade comes when this night ends, unless
    one of you leaves first. To end the night now, both of you choose `dawn`.
    """
}

pub const traded = "You have traded parts. If you had chosen a way on, choose it afresh."

pub fn introduction(part: Part) -> Str {
  match part {
    :drone => """
      You are the DRONE. You choose the low note and where to stand, and see the land.
      An animal that hears its pitch walks toward you, even over thin ice.
      Lead each one to H. If nothing answers, your partner may need another drone.
      """
    :overtone => """
      You are the OVERTONE. You choose a harmonic of the drone, and see the animals.
      You must guess which drone will be under you. Rest to ask for a different one.
      If the drone drops away or shifts, there may be a reason that you can't see.
      """
  }
}

pub fn help() -> Text {
  """
    Each breath you both choose in secret, and then you both hear the result. The
    overtone's pitch is the drone's times the harmonic:

    {pitch_table()}

    An animal that hears its own pitch walks two paces toward you: diagonally until
    it's level with you, and then straight. It's safe once it reaches home. Cliffs
    block it. Thin ice cracks at its first step, which only the drone can see, and
    it stops. If its next step is onto more ice, it's lost.

    The drone     low, mid, high     sing from where you stand
                  low 2, mid h       walk to a stone or home, and then sing
                  rest, rest 2       be silent
    The overtone  6, 8, 9, 10, 12    bring out that harmonic
                  rest               leave the drone bare
    Either        dawn               end this night, if you both choose it
                  next, again        after an ending, go on or try once more
                  wander             after an ending, find a new wild valley
                  swap               offer to trade parts, or accept an offer
                  look               see your drawing again
                  plain, color       turn the colors off or on
                  leave, quit        give up your part, or disconnect
    To begin      drone, overtone    sing with a stranger
                  drone WORD         sing with a friend, or come back to one
                  drone WORD 4       the same, beginning in valley 4
                  drone WORD wild    in a wild valley, which nobody has seen
                  drone WORD 4 wild  in a wild valley of depth 4
                  drone WORD MARK    in the wild valley that has that mark

    For WORD, make up a word that others won't guess, in letters and digits.
    Anyone who has the word can take an empty part, even if a friend dropped out
    of it, because the game can't tell your friend from anyone else.

    You can change your choice until your partner has made theirs. If you differ
    at an ending, `again` beats `wander`, and `wander` beats `next`.

    If you both type `swap`, you trade parts: at once at an ending, or else when the
    night ends. An offer lapses when the next night begins, or if one of you leaves.

    A wild valley is made for the night, and takes after the old valley of its
    depth. `next` goes on from it to a deeper wild one. Its ending shows its mark,
    a depth, a hyphen and eight digits, which names that valley on any server.
    """
}

fn pitch_table() -> Text {
  var table_text = "  harmonic   "
  for harmonic in Harmonic.all { table_text.add("{harmonic.number}".pad_start(6)) }
  for drone in Drone.all {
    table_text.add("\n  {drone.name.pad_end(4)} {drone.hertz} Hz")
    for harmonic in Harmonic.all {
      table_text.add("{voice.pitch_of(drone, harmonic)}".pad_start(6))
    }
  }

  table_text
}

test "the guide fits a terminal of 80 columns" {
  text: Text = each(welcome, help(), bad_mark, introduction(:drone), introduction(:overtone))
  expect text.lines().all(line => line.size <= 80)
}

test "so do the notices of a trade" {
  part = each(Part.all)
  text: Text = each(offer_made(part), offer_from(part), trade_agreed(each(false, true)), traded)
  expect text.lines().all(line => line.size <= 80)
}
