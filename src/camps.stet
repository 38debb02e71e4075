// The state that all connections share: who is here, who sings with whom, and what each has yet to
// be sent.
import shared_state { KeyQueue, SharedState, Table, Tx, Visitor }
import tasks
import ./camp { Camp, PlayerId }
import ./command { Word }
import ./duet { Move, Outcome }
import ./guide
import ./page { Block }
import ./screen { Occasion }
import ./voice { Part }
import ./wild { Wild }
import ./wishes { Wish }

// A player who falls further behind than this, in blocks, is disconnected.
const max_outbox_size = 100
const too_far_behind = "You have fallen too far behind."
const output_added = tasks.Notify.new()

pub shared port Shared = SharedState<Camps>

// Strangers' camps go by the player who came first.
type CampId = friends(Word) | strangers(PlayerId)

data Seat { camp: CampId, part: Part }
pub data Outbox { blocks: List<Block> = [], is_last: Bool = false }
data Player { seat: Seat? = none, outbox: Outbox = Outbox {} }

pub type Camps {
  players: Table<PlayerId, Player> = Table(),
  camps: Table<CampId, Camp> = Table(),  // Each lasts for as long as somebody is in it.
  // Strangers who have no partner yet. They all want the same part, or they'd have been paired.
  waiting: KeyQueue<CampId> = KeyQueue(),
  last_id: PlayerId = 0,
}

fn Camps.visit_tables(edit self, edit visitor: Visitor) {
  @players.visit(edit visitor)
  @camps.visit(edit visitor)
  @waiting.visit(edit visitor)
}

pub fn new() -> SharedState<Camps> { shared_state.new(Camps {}, Camps.visit_tables) }

pub fn output_for(id: PlayerId) -> tasks.Notify { output_added.derive(id) }

pub fn Camps.has_output(self, id: PlayerId) -> Bool { not @players.at(id).outbox.blocks.is_empty() }

pub fn Camps.take_outbox(edit self, id: PlayerId) -> Outbox {
  claim (old @players).get(id)?.outbox == result
  claim every other: PlayerId {
    other == id or @players.get(other) == (old @players).get(other)
  }

  replace(edit @players.at_to_edit(id).outbox, Outbox {})
}

pub fn Camps.is_seated(self, id: PlayerId) -> Bool { @players.at(id).seat is not none }

// Whether the only change is that one player was sent these blocks, or was too far behind for them.
spec fn Camps.has_sent(self, before: Camps, id: PlayerId, blocks: [Block]) -> Bool {
  identical(@camps, before.camps)
    and (every other: PlayerId {
      other == id or @players.get(other) == before.players.get(other)
    })
    and @has_queued(before, id, blocks)
}

spec fn Camps.has_queued(self, before: Camps, id: PlayerId, blocks: [Block]) -> Bool {
  before.players.get(id) is some(was)
    and @players.get(id) is some(now)
    and now.seat == was.seat
    and if was.outbox.is_last {
      now == was
    } else if was.outbox.blocks.size + blocks.size > max_outbox_size {
      now.outbox.is_last and now.outbox.blocks == was.outbox.blocks + [:words(too_far_behind)]
    } else {
      not now.outbox.is_last and now.outbox.blocks == was.outbox.blocks + blocks
    }
}

fn Camps.show(edit self, edit tx: Tx, id: PlayerId, take blocks: List<Block>) {
  claim @has_sent(old self, id, blocks)

  edit outbox = @players.at_to_edit(id).outbox
  if outbox.is_last { return }
  outbox.is_last = outbox.blocks.size + blocks.size > max_outbox_size
  outbox.blocks.append(if outbox.is_last { [:words(too_far_behind)] } else { blocks })
  tx.wake_all(output_for(id))
}

pub fn Camps.tell(edit self, edit tx: Tx, id: PlayerId, text: Str) {
  @show(edit tx, id, [:words(text)])
}

// The only way to send a screen. One part picks both the screen and its reader.
fn Camps.show_screen(edit self, edit tx: Tx, camp_id: CampId, part: Part, occasion: Occasion) {
  claim (old @camps).get(camp_id) is some(camp)
    and camp.stage is :begun(pair)
    and camp.singers.get(part) is some(id)
    and @has_sent(old self, id, screen.compose(pair, part, occasion))

  camp = @camps.at(camp_id)
  singer: PlayerId = camp.singers.get(part) else panic("only a filled seat is shown a screen")
  :begun(pair) = camp.stage else panic("there's no screen until two have met")
  blocks = screen.compose(pair, part, occasion)
  @show(edit tx, singer, blocks)
}

pub fn Camps.connect(edit self, edit tx: Tx) -> PlayerId {
  @last_id += 1
  @players.put(@last_id, Player {})
  @tell(edit tx, @last_id, guide.welcome)
  @last_id
}

pub fn Camps.disconnect(edit self, edit tx: Tx, id: PlayerId) {
  @vacate(edit tx, id)
  @players.remove(id)
}

pub fn Camps.join(
  edit self,
  edit tx: Tx,
  id: PlayerId,
  part: Part,
  word: Word?,
  wish: Wish,
  ready: Wild? = none,
) {
  if @is_seated(id) {
    return @tell(edit tx, id, "You have a part already. Type `leave` first.")
  }

  if word is some(agreed) and @is_catching_up(:friends(agreed), part.other()) {
    return @tell(edit tx, id, "Your friend's connection is catching up. Try again in a moment.")
  }

  camp_id: CampId = if word is some(agreed) { :friends(agreed) } else { @stranger_camp(id, part) }
  if not @camps.has(camp_id) { @camps.put(camp_id, Camp()) }
  edit camp = @camps.at_to_edit(camp_id)
  camp.forget_witnesses(witness => @players.has(witness))
  if camp.admit(id, part, wish, ready) is some(denial) {
    return @tell(edit tx, id, guide.denial_text(denial, part))
  }

  @players.at_to_edit(id).seat = Seat { camp: camp_id, part }

  singers = copy @camps.at(camp_id).singers
  if singers.size < 2 {
    return @tell(edit tx, id, guide.waiting_for(part.other(), word))
  }

  for their_part, singer in singers {
    @tell(edit tx, singer, guide.introduction(their_part))
    @show_screen(edit tx, camp_id, their_part, :arrival)
  }
}

// Only friends who come and go can keep adding to another player's outbox, so they have to stop
// well before it's full.
fn Camps.is_catching_up(self, camp_id: CampId, part: Part) -> Bool {
  @camps.get(camp_id)?.singers.get(part) is some(singer)
    and @players.at(singer).outbox.blocks.size > max_outbox_size / 2
}

// Returns the camp that has waited longest for this part, or else a new one that will wait.
fn Camps.stranger_camp(edit self, id: PlayerId, part: Part) -> CampId {
  if @waiting.first() is some(first) and not @camps.at(first).singers.has(part) {
    @waiting.remove(first)
    return first
  }

  @waiting.push_back(:strangers(id))
  :strangers(id)
}

// Returns a player's seat if they have a partner to sing with, and otherwise tells them why not.
fn Camps.seat_in_duet(edit self, edit tx: Tx, id: PlayerId) -> Seat? {
  seat = @players.at(id).seat else {
    @tell(edit tx, id, guide.how_to_join)
    return none
  }

  if @camps.at(seat.camp).singers.size == 2 { return seat }
  @tell(
    edit tx,
    id,
    "Half a voice calls nothing. Wait for the {seat.part.other().name}, or `leave`.",
  )
  none
}

pub fn Camps.look(edit self, edit tx: Tx, id: PlayerId) {
  seat = @seat_in_duet(edit tx, id) else return
  @show_screen(edit tx, seat.camp, seat.part, :look)
}

pub fn Camps.play(edit self, edit tx: Tx, id: PlayerId, move: Move, ready: Wild? = none) {
  // A player moves only for their own part, and what's announced is what came of it.
  claim before Camp.play(_, part, played, _) {
    played == move and (old @players).get(id)?.seat?.part == part
  }

  claim before Camps.announce(_, _, mover, announced) {
    (old @players).get(id)?.seat == mover and last Camp.play returned announced
  }

  // Whatever comes of it is announced.
  claim after Camp.play returned _ { Camps.announce called }

  seat = @seat_in_duet(edit tx, id) else return
  outcome = @camps.at_to_edit(seat.camp).play(seat.part, move, ready)
  @announce(edit tx, seat, outcome)
  if outcome is :finished { return @strike_camp(edit tx, seat.camp) }
  @trade_if_due(edit tx, seat.camp)
}

fn Camps.announce(edit self, edit tx: Tx, mover: Seat, outcome: Outcome) {
  // A held or refused move reaches nobody else. Any other outcome reaches both players alike.
  claim (old @camps).get(mover.camp) is some(camp) and every part: Part {
    if part == mover.part or outcome is not :held | :refused(_) {
      camp.singers.get(part) is some(id)
        and camp.stage is :begun(pair)
        and @has_queued(old self, id, screen.compose(pair, part, :move(outcome)))
    } else {
      every id: PlayerId {
        camp.singers.get(mover.part) == id or @players.get(id) == (old @players).get(id)
      }
    }
  }

  @show_screen(edit tx, mover.camp, mover.part, :move(outcome))
  if outcome is not :held | :refused(_) {
    @show_screen(edit tx, mover.camp, mover.part.other(), :move(outcome))
  }
}

// Whether every camp is in the same night as before, down to each animal, with the same count.
spec fn Camps.has_nights_of(self, before: Camps) -> Bool {
  every camp_id: CampId {
    @camps.get(camp_id)?.pair()?.tonight == before.camps.get(camp_id)?.pair()?.tonight
      and @camps.get(camp_id)?.pair()?.tally == before.camps.get(camp_id)?.pair()?.tally
  }
}

pub fn Camps.swap(edit self, edit tx: Tx, id: PlayerId) {
  // A player asks only for themselves.
  claim before Camp.ask_to_trade(asked_in, part) {
    (old @players).get(id)?.seat is some(own)
      and own.part == part
      and (old @camps).get(own.camp) == asked_in
  }

  claim @has_nights_of(old self)

  seat = @seat_in_duet(edit tx, id) else return
  edit camp = @camps.at_to_edit(seat.camp)
  is_news = camp.ask_to_trade(seat.part)
  partner: PlayerId = camp.singers.get(seat.part.other()) else panic("a duet has both singers")

  (for_asker, for_partner) = if camp.is_trade_agreed() {
    agreed = guide.trade_agreed(is_ending: camp.is_at_ending())
    (agreed, agreed)
  } else {
    (guide.offer_made(seat.part.other()), guide.offer_from(seat.part))
  }

  @tell(edit tx, id, for_asker)
  if is_news { @tell(edit tx, partner, for_partner) }
  @trade_if_due(edit tx, seat.camp)
}

fn Camps.trade_if_due(edit self, edit tx: Tx, camp_id: CampId) {
  claim @has_nights_of(old self)

  if not @camps.at_to_edit(camp_id).trade_if_due() { return }

  for part in Part.all {
    singer: PlayerId = @camps.at(camp_id).singers.get(part) else panic("a trade fills both seats")
    @players.at_to_edit(singer).seat = Seat { camp: camp_id, part }
    @tell(edit tx, singer, guide.traded)
    @tell(edit tx, singer, guide.introduction(part))
    @show_screen(edit tx, camp_id, part, :look)
  }
}

pub fn Camps.leave(edit self, edit tx: Tx, id: PlayerId) {
  @vacate(edit tx, id)
  @tell(edit tx, id, guide.how_to_join)
}

// A friend can come back by their word, so the night is kept for them. A stranger can't.
fn Camps.vacate(edit self, edit tx: Tx, id: PlayerId) {
  seat = @players.at_to_edit(id).seat.take() else return
  edit camp = @camps.at_to_edit(seat.camp)
  camp.release(seat.part)

  partner: PlayerId =
    camp.singers.get(seat.part.other()) else return @strike_camp(edit tx, seat.camp)
  @tell(edit tx, partner, "The {seat.part.name} has left.")
  match seat.camp {
    :friends(word) => @tell(edit tx, partner, guide.waiting_for(seat.part, word))
    :strangers(_) => @strike_camp(edit tx, seat.camp)
  }
}

fn Camps.strike_camp(edit self, edit tx: Tx, camp_id: CampId) {
  for singer in @camps.at(camp_id).singers.values() {
    @players.at_to_edit(singer).seat = none
    @tell(edit tx, singer, guide.how_to_join)
  }

  @camps.remove(camp_id)
  @waiting.remove(camp_id)
}
