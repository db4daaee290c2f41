// Why an order was refused, and how long the line about the worker goes on saying so.
import random
import ../shift { Order, Outcome, Shift }
import ../words
import ./player { Player }

test "a pump key that's refused says why" {
  (keys, reason) = each(
    ("7", "Manhole 7 is 26 tiles from the pump, and the hose only reaches 12."),
    ("aa1", "The pump won't stand on a grate or a cover."),
    ("11", "The hose is in manhole 1 already."),
    ("1dd2", "The pump is out of reach."),
    ("0", "The pump is on your barrow already."),
  )

  var player = Player.new()
  for key in keys.chars {
    player.press("{key}")
    player.wait(4)
  }

  expect player.screen().contains(reason)
}

test "an empty barrow refuses a sandbag, and lifting one replaces that at once" {
  var player = Player.new(2)
  player.hasten("ddbaabaaabaab")
  expect player.app.shift.sandbags.size == 4
  player.hasten("aab")
  expect player.line(:worker) == "Your barrow is empty. Fetch a sandbag that you laid earlier."
  player.hasten("db")
  expect player.line(:worker) == "You heave the sandbag back onto your barrow."
}

test "that there's no grate within reach is said only until the next order" {
  var player = Player.new(2)
  player.hasten(" ")
  expect player.line(:worker) == "There's no grate within reach."
  player.hasten("d")
  expect player.line_after(:worker, 0) == "Ridge Road."
}

test "a refused pump order says why for 12 beats, while the worker walks on" {
  var player = Player.new(2)
  player.session.send_keys("b7d")
  for beat in 3..=14 {
    expect player.line_after(:worker, beat)
      == "Manhole 7 is 26 tiles from the pump, and the hose only reaches 12."
    expect player.app.shift.sandbags == [player.app.shift.worker - 1]
  }

  expect player.line_after(:worker, 15) == "Ridge Road."
}

test "a refused sandbag says why for 12 beats, while the worker walks on" {
  var player = Player.new(2)
  player.session.send_keys("aabd")
  for beat in 2..=13 {
    expect player.line_after(:worker, beat) == "A sandbag won't sit on a grate or a cover."
  }

  expect player.line_after(:worker, 14) == "Manhole 1 is quiet. Press Space to listen."
}

test "a pump order that works replaces the pump's refusal at once" {
  var player = Player.new(2)
  player.session.send_keys("b71")
  expect player.line_after(:worker, 3)
    == "You set the pump down, with its hose in manhole 1. Press 0 to lift it."
}

test "a refusal outlasts listening and the other tool's work, but not a newer one" {
  (keys, beat, line) = each(
    ("a7 ", 12, "Manhole 7 is 27 tiles from the pump, and the hose only reaches 12."),
    ("a7 ", 13, "You listen."),
    ("0b", 11, "The pump is on your barrow already."),
    ("0b", 12, "You lay a sandbag."),
    ("aa0b", 13, "A sandbag won't sit on a grate or a cover."),
  )

  var player = Player.new(2)
  player.session.send_keys(keys)
  expect player.line_after(:worker, beat).starts_with(line)
}

test "the sweep replaces a refusal, and the next storm starts with none" {
  var player = Player.at_beat(2, 1695)
  player.session.send_keys("0d")
  expect player.line_after(:worker, 1699).starts_with("The pump is on your barrow already.")
  expect player.line_after(:worker, 1700).starts_with("The sweep:")
  player.skip_to_report()
  player.session.send_keys(each("r", "n"))
  _ = player.screen()
  expect player.line_after(:worker, 0) == "Ridge Road."
}

// An order that the worker has carried out. One for a tool was refused if it moved neither tool.
data Deed { beat: Size, order: Order, outcome: Outcome, is_refusal: Bool }

// A slow model of the line about the worker, which looks back over all that they've done.
type Diary { shift: Shift, waiting: List<Order> = [], deeds: List<Deed> = [] }

fn Diary.work(edit self) {
  while @shift.is_ready() and not @waiting.is_empty() {
    order = @waiting.remove(0)
    tools = (@shift.pump, @shift.barrow)
    outcome = @shift.obey(order)
    is_refusal = order is :sandbag | :hose(_) | :lift_pump and tools == (@shift.pump, @shift.barrow)
    @deeds.push(Deed { beat: @shift.beat, order, outcome, is_refusal })
  }
}

fn Diary.line(self) -> Text {
  if @deeds.find_last_where(deed => deed.is_refusal) is some(at) {
    refusal = @deeds[at]
    has_since_worked = @deeds[at + 1..].any(deed => {
      if refusal.order == :sandbag {
        deed.order == :sandbag
      } else {
        deed.order is :hose(_) | :lift_pump
      }
    })

    if @shift.beat - refusal.beat < 12 and not has_since_worked {
      return words.status(@shift, refusal.outcome)
    }
  }

  words.status(@shift, @deeds.last()?.outcome else :walked)
}

// Near manhole 1, these meet every refusal. Space is left out, since it's two orders in one.
const diary_keys: [(Str, Order); 8] = [
  ("a", :walk(:left)),
  ("d", :walk(:right)),
  ("l", :pile),
  ("b", :sandbag),
  ("0", :lift_pump),
  ("1", :hose(0)),
  ("2", :hose(1)),
  ("7", :hose(6)),
]

// Most keys come in the same beat as the one before, or soon after it.
const diary_waits = [0, 0, 0, 1, 2, 3, 6, 13]

test "the line about the worker matches a model, however fast the orders come" {
  set_time_limit(120s)
  (start, barrow_is_empty, seed) = (each(100, 1670), each(false, true), u32(each(0..8)))
  var player = Player.new(2)
  if barrow_is_empty { player.hasten("dddddddbaabaaabaab") }
  player.hasten("aa")
  player.skip_to(start)
  expect (player.app.shift.barrow == 0) == barrow_is_empty

  var diary = Diary { shift: player.app.shift }, rng = random.new(seed)
  for _ in 0..40 {
    if diary.shift.is_swept() { break }
    (key, order) = diary_keys[rng.below(diary_keys.size)]
    player.session.send_keys(key)
    is_held_key = order is :walk(_) and diary.waiting.last() == order
    if diary.waiting.size < 3 and not is_held_key { diary.waiting.push(order) }

    for wait in 0..=diary_waits[rng.below(diary_waits.size)] {
      if wait > 0 { diary.shift.advance() }
      diary.work()
      expect player.line_after(:worker, diary.shift.beat) == diary.line()
      expect player.app.shift.worker == diary.shift.worker
    }
  }
}
