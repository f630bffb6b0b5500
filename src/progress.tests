import random
import ./app { App }
import ./landscape { Voltages, Volts }
import ./levels
import ./player { Player, gentle, keys_for, save_after }
import ./record { Record }
import ./sheet { Splice }

fn load(contents: [u8]) -> App? { App.restore(try decode(contents)) }

// Presses this key until it has run through the history, and returns the tables on the way.
fn Player.retrace(edit self, key: Str) -> List<List<Voltages>> {
  var tables = List<List<Voltages>>()
  for _ in 0..10 {
    _ = @press(key)
    tables.push(@app.sheet().steps)
  }

  tables
}

test "a game comes back with its tables, history, records and level" (seed: u64) {
  var player = Player.new(), rng = random.new(seed)
  index = rng.below(levels.all.size)
  level = levels.all[index]
  _ = player.press("n".repeat(index) + "{keys_for(level.gentle)}c{keys_for(level.quick)}")
  keys = "++--0hjkl\r\r\rxcuuurbn"
  for _ in 0..rng.below(60) { _ = player.press("{Char(keys.bytes[rng.below(keys.size)])}") }
  _ = player.press("s\x1b")

  var next = Player.new()
  next.app = load(encode(player.app.progress())) else panic("it wasn't loaded")
  expect next.app.progress() == player.app.progress() and next.app.records == player.app.records
  expect next.press("") == player.press("\x1b")

  _ = (next.press("\r"), player.press("\r"))
  for key in ["r", "u"] { expect next.retrace(key) == player.retrace(key) }
}

test "a save that's cut short, added to or changed in any byte is refused" {
  contents = save_after(gentle)
  expect load(contents) is not none and load(contents + [0]) is none
  for at in 0..contents.size {
    var changed = copy contents
    changed[at] ^= 1
    expect load(contents[..at]) is none and load(changed) is none
  }
}

fn history(splice: Splice) -> Frozen<List<Splice>> {
  // The splice is two undos or redos away.
  Frozen.of([splice, Splice { at: 0, count: 0, steps: [[0, -2, 0, 2, 0, 2, 0, -2, 0]] }])
}

// Whether a save loads if it has this step on this level: in the table, in undo and in redo.
fn loads_with(index: Size, step: Voltages) -> List<Bool> {
  fresh = App.new().progress()
  var saves = List.filled(3, fresh)
  splice = Splice { at: 0, count: 1, steps: [levels.all[index].start, step] }
  saves[0].work[index].sheet.steps.push(step)
  saves[1].work[index].sheet.undos = history(splice)
  saves[2].work[index].sheet.redos = history(splice)
  saves.map(save => load(encode(save)) is not none)
}

test "a table that breaks the wiring is refused, even in the history" {
  expect loads_with(4, [0, 0, 0, 2, 0, 0, 0, 0, 0]) == [true, true, true]
  expect loads_with(4, [0, 0, 0, 1, 0, 0, 0, 0, 0]) == [false, false, false]
  expect loads_with(9, [1, 0, 0, 0, 0, 0, 0, 0, 1]) == [true, true, true]
  expect loads_with(9, [1, 0, 0, 0, 0, 0, 0, 0, 0]) == [false, false, false]
}

fn save_with_volts(volts: Volts) -> List<u8> {
  var save = App.new().progress()
  save.work[0].sheet.steps[0][4] = volts
  encode(save)
}

// No Progress can hold a fifth volt, so this changes a save's bytes as the volt before it did.
fn save_beyond(before: Volts, last: Volts) -> List<u8> {
  earlier = save_with_volts(before)
  var contents = save_with_volts(last)
  contents.truncate(contents.size - checksum_size)
  for at, edit byte in contents { byte = u8(2 * Int(byte) - earlier[at]) }
  contents.put_be32(crc.crc32(0, contents))
  contents
}

test "a ring beyond 4 volts is refused, even with the right checksum" {
  expect save_beyond(2, 3) == save_with_volts(4) and save_beyond(-2, -3) == save_with_volts(-4)
  expect load(save_with_volts(each(4, -4))) is not none
  expect load(save_beyond(3, 4)) is none and load(save_beyond(-3, -4)) is none
}

test "a history that doesn't fit its table is refused" {
  (at, count, is_sound) = each((1, 1, true), (2, 0, true), (2, 1, false), (3, 0, false))
  var save = App.new().progress()
  edit sheet = save.work[0].sheet
  edit side = if each(true, false) { sheet.undos } else { sheet.redos }
  side = history(Splice { at, count, steps: [] })
  expect (load(encode(save)) is not none) == is_sound
}

fn loads_records(index: Size, fewest_steps: [Voltages], least_heating: [Voltages]) -> Bool {
  var save = App.new().progress()
  save.work[index].records = SavedRecords { fewest_steps, least_heating }
  load(encode(save)) is not none
}

test "records that the game couldn't have kept are refused" {
  level = levels.all[0]
  expect loads_records(0, level.quick, level.gentle)
  expect not loads_records(0, [level.start], level.gentle)
  expect not loads_records(0, level.quick, [level.start])
  expect not loads_records(0, level.gentle, level.quick)
  expect not loads_records(0, level.quick + [level.start], level.gentle)

  // This would solve level 5, if ring 4 weren't stuck.
  cheat: List<Voltages> = [[3, 0, 0, 1, -1, 3, 0, 0, 0]]
  expect Record.of(levels.all[4], cheat) is not none and not loads_records(4, cheat, cheat)
}

test "a save with other levels than the game's is refused" {
  work = App.new().progress().work
  expect load(encode(Progress { work, level_index: 14 })) is not none
  expect load(encode(Progress { work, level_index: 15 })) is none
  expect load(encode(Progress { work: each(work[..14], work + work[..1]), level_index: 0 })) is none
}
