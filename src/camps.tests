import ./drawing { Paper }

type Action = join(Part, by_word: Bool, wish: Wish) | play(Move) | swap | leave | reconnect

type Who = Int where 0 <= it < 5

// Joins as a connection does, making any wild valley that's needed.
fn Camps.join_birch(edit self, id: PlayerId, part: Part, wish: Wish) {
  var tx = Tx.for_test()
  @join(edit tx, id, part, "birch", wish) catch wild.Unmade { request } {
    @join(edit tx, id, part, "birch", wish, Wild(request, lot: id))
  }
}

// A connection takes its outbox before it reads each line.
fn Camps.act(edit self, edit id: PlayerId, action: Action) {
  var tx = Tx.for_test()
  _ = @take_outbox(id)
  match action {
    :join(part, false, _) => @join(edit tx, id, part, none, :old(1))
    :join(part, true, wish) => @join_birch(id, part, wish)
    :play(move) => @play(edit tx, id, move) catch wild.Unmade { request } {
      @play(edit tx, id, move, Wild(request, lot: id))
    }
    :swap => @swap(edit tx, id)
    :leave => @leave(edit tx, id)
    :reconnect => {
      @disconnect(edit tx, id)
      id = @connect(edit tx)
    }
  }
}

// Each seat and its camp agree, no camp is empty, and no two strangers wait who could sing
// together.
fn Camps.expect_in_order(self) {
  for id in @players.keys() {
    if @players.at(id).seat is some(seat) {
      expect @camps.at(seat.camp).singers.get(seat.part) == id
    }
  }

  var lone_parts = Set<Part>()
  for camp_id in @camps.keys() {
    singers = @camps.at(camp_id).singers
    expect not singers.is_empty()
    for part, id in singers { expect @players.at(id).seat == Seat { camp: camp_id, part } }

    is_waiting = camp_id is :strangers(_) and singers.size == 1
    expect @waiting.has(camp_id) == is_waiting
    if is_waiting { lone_parts.extend(singers.keys()) }
  }

  expect lone_parts.size <= 1
}

test "whatever players do, their seats stay in order, and nothing is left behind" (
  actions: [(Who, Action)],
) {
  var state = Camps {}, tx = Tx.for_test(), ids = List<PlayerId>()
  for _ in 0..5 { ids.push(state.connect(edit tx)) }
  for (who, action) in actions {
    state.act(edit ids[who], action)
    state.expect_in_order()
  }

  for id in ids { state.disconnect(edit tx, id) }
  expect state.players.is_empty() and state.camps.is_empty() and state.waiting.is_empty()
}

// With three players and one word, seats change hands often.
type Guest = Int where 0 <= it < 3

type Visit =
  | sit(Part)
  | leave
  | reconnect
  | look
  | swap
  | all_swap
  | both_sing(stone: Bool)
  | both_end(is_dawn: Bool)

fn Camps.act_out(edit self, edit ids: List<PlayerId>, who: Guest, visit: Visit, wish: Wish) {
  var tx = Tx.for_test()
  match visit {
    :sit(part) => @join_birch(ids[who], part, wish)
    :leave => @leave(edit tx, ids[who])
    :reconnect => {
      @disconnect(edit tx, ids[who])
      ids[who] = @connect(edit tx)
    }
    :look => @look(edit tx, ids[who])
    :swap => @swap(edit tx, ids[who])
    :all_swap => for id in ids { @swap(edit tx, id) }
    :both_sing(stone) => for id in ids {
      @play(edit tx, id, :hum(:low, if stone { '1' } else { none }))
      @play(edit tx, id, :shape(:tenth))
    }
    :both_end(is_dawn) => for id in ids {
      @play(edit tx, id, if is_dawn { :dawn } else { :go(:again) })
    }
  }
}

// This goes only by what the players are sent, and knows nothing of seats or witnesses.
test "however seats change hands, nobody is sent both drawings of a night before its ending" (
  wish: Wish,
  visits: [(Guest, Visit)],
) {
  var state = Camps {}, tx = Tx.for_test(), seen = Map<PlayerId, Paper>()
  var ids = List.filled_by(3, _ => state.connect(edit tx))
  opening: List<(Guest, Visit)> = [(0, :sit(:drone)), (1, :sit(:overtone))]
  for (who, visit) in opening + visits {
    state.act_out(edit ids, who, visit, wish)
    if state.camps.is_empty() { seen.clear() }

    for id in ids {
      for block in state.take_outbox(id).blocks {
        :picture(sheet) = block else continue
        if sheet.paper is :overlay {
          seen.clear()
        } else {
          expect seen.get_or_insert(id, sheet.paper) == sheet.paper
        }
      }
    }
  }
}

fn Camps.part_of(self, id: PlayerId) -> Part? { @players.at(id).seat?.part }

fn Camps.birch(self) -> duet.Duet? { @camps.get(:friends("birch"))?.pair() }

// A trade can come between two players' `swap`s, so these are followed one at a time.
fn with_single_swaps(visits: [(Guest, Visit)]) -> List<(Guest, Visit)> {
  all_swaps: List<(Guest, Visit)> = [(0, :swap), (1, :swap), (2, :swap)]
  visits.flat_map(step => if step.1 is :all_swap { all_swaps } else { [step] })
}

// This keeps its own list of who has asked, and never reads the camp's.
test "parts change just when both have asked and the night is over, and asking changes no valley" (
  wish: Wish,
  visits: [(Guest, Visit)],
) {
  var state = Camps {}, tx = Tx.for_test(), asked = Set<PlayerId>()
  var ids = List.filled_by(3, _ => state.connect(edit tx))
  opening: List<(Guest, Visit)> = [(0, :sit(:drone)), (1, :sit(:overtone))]
  for (who, visit) in opening + with_single_swaps(visits) {
    parts = ids.map(id => state.part_of(id))
    seated = ids.filter(id => state.is_seated(id))
    before = state.birch()
    state.act_out(edit ids, who, visit, wish)
    state.expect_in_order()
    for id in ids { _ = state.take_outbox(id) }

    after = state.birch()
    is_ending = after?.tonight.is_over() == true
    has_night_fallen = before?.tonight.is_over() == true and not is_ending
    if visit is :swap and seated.has(ids[who]) { asked.add(ids[who]) }
    if has_night_fallen or seated.size < 2 or ids.count(id => state.is_seated(id)) < 2 {
      asked.clear()
    }

    is_due = is_ending and asked.size == 2
    for i, id in ids {
      if parts[i] is some(was) and state.part_of(id) is some(now) { expect (now != was) == is_due }
    }

    if is_due { asked.clear() }
    if visit is :swap { expect after == before }
  }
}

test "however many moves one player tries, their partner is sent nothing" (
  part: Part,
  moves: [Move],
) {
  var state = Camps {}, tx = Tx.for_test()
  player = state.connect(edit tx)
  partner = state.connect(edit tx)
  state.join(edit tx, player, part, none, :old(1))
  state.join(edit tx, partner, part.other(), none, :old(1))
  _ = state.take_outbox(partner)

  for move in moves { state.play(edit tx, player, move) }
  expect not state.has_output(partner)
}

// What a player can do without making a choice of their own.
type Probe = look | wrong_move | join_again | swap | leave_and_return

fn sent_while_probing(part: Part, probes: [Probe], partner_moves: [Move]) -> List<Block> {
  var state = Camps {}, tx = Tx.for_test(), sent = List<Block>()
  var player = state.connect(edit tx), partner = state.connect(edit tx)
  state.act(edit player, :join(part, true, :old(1)))
  state.act(edit partner, :join(part.other(), true, :old(1)))
  for probe in probes {
    for move in partner_moves { state.act(edit partner, :play(move)) }
    _ = state.take_outbox(partner)
    match probe {
      :look => state.look(edit tx, player)
      :wrong_move => state.play(edit tx, player, :go(:next))
      :join_again => state.join(edit tx, player, part, "birch", :old(1))
      :swap => state.swap(edit tx, player)
      :leave_and_return => {
        state.leave(edit tx, player)
        state.join(edit tx, player, part, "birch", :old(1))
      }
    }

    sent.append(state.take_outbox(player).blocks)
  }

  sent
}

test "until a player chooses, nothing that they're sent shows whether or what their partner has" (
  part: Part,
  probes: [Probe],
  moves: [Move],
) {
  expect sent_while_probing(part, probes, moves) == sent_while_probing(part, probes, [])
}

test "whatever the others do, and however often, they can't fill a player's outbox" (
  part: Part,
  by_word: Bool,
  own_move: Move,
  actions: [(Guest, Action)],
) {
  var state = Camps {}, tx = Tx.for_test(), player = state.connect(edit tx)
  var others = List.filled_by(3, _ => state.connect(edit tx))
  state.act(edit player, :join(part, by_word, :old(1)))
  state.act(edit others[0], :join(part.other(), by_word, :old(1)))
  state.act(edit player, :play(own_move))

  for _ in 0..max_outbox_size {
    for (who, action) in actions { state.act(edit others[who], action) }
  }

  expect not state.take_outbox(player).is_last
}

test "a player who never reads is cut off, and their outbox stops growing" {
  var state = Camps {}, tx = Tx.for_test()
  id = state.connect(edit tx)
  for _ in 0..1000 { state.look(edit tx, id) }
  outbox = state.take_outbox(id)
  expect outbox.is_last and outbox.blocks.size == max_outbox_size + 1
}
