// The saves that there have been, and what's done so that each still opens. A save is the JSON of
// `game.Saved`, which holds a Round, and saved/ records each change to its form. Oldest first:
//
// 1. The first had the seed, the catches and the visit. It didn't count the weighings made before
//    an apology, so those read as 0.
// 2. `Visit.earlier_weighings` was added to count them.
// 3. Repeats became free, and the form stayed the same. So a visit from 1 or 2 may have paid for a
//    repeat. If its try is still open, it gets that weighing back (`paid_for`, and then
//    `drop_unpaid_loads`). If a letter was named, it keeps its count (`charged_weighings`).
// 4. `Round.tries` was added for the casebook, and this is today's form. A save from 1 to 3 has
//    only the try that it was saved in, and the rest are just counted (`tries_before_casebook`).
part of round

// The loads that cost a weighing, which are all that `replay` puts in the ledger. A visit may have
// others, if its page charged for repeats, or its save was edited or made for another plea.
spec fn paid_for(plea: Plea, loads: [Load]) -> [Load] {
  latest = loads.last() else return []
  earlier = paid_for(plea, loads[..loads.size - 1])
  if is_allowed(plea, earlier, latest) { earlier + [latest] } else { earlier }
}

proof fn paid_loads_stay_paid(plea: Plea, loads: [Load]) {
  claim paid_for(plea, paid_for(plea, loads)) == paid_for(plea, loads)

  if loads.size > 0 { paid_loads_stay_paid(plea, loads[..loads.size - 1]) }
}

// This is done as a letter is named, since from then on every load of the visit is counted.
fn Round.drop_unpaid_loads(edit self) {
  inquiry = @inquiry() else return
  proof paid_loads_stay_paid(inquiry.plea, @visit.loads)
  @visit.loads = inquiry.weighings.map(weighing => weighing.load)
}

// The weighings of a try that's over. Unlike a replay, this keeps a repeat that was charged for.
fn charged_weighings(plea: Plea, loads: [Load], truth: Flaw) -> List<Weighing> {
  var weighings = loads
    .filter(load => load.size == plea.words.size)
    .map(load => Weighing { load, tilt: tilt(plea.words, load, truth) })
  weighings.truncate(plea.allowed_weighings)
  weighings
}

// How many of this baker's tries came before those that were `kept`.
fn Round.tries_before_casebook(self, baker: Baker, kept: [KeptTry]) -> Int {
  if kept.first() is some(first) { return first.apologies }
  if @catches.get(Int(baker)) is some(caught) { return caught.apologies + 1 }
  if @baker() == baker { @visit.apologies } else { 0 }
}

// A kept try's load has a character for each word, as in ".LR.", which takes a ninth of the room.
fn pack_load(load: [Place]) -> Text {
  claim unpack_load(result) == load

  var packed = ""
  for place in load { packed.push(code_of(place)) }
  packed
}

fn unpack_load(packed: Str) -> Load { packed.bytes.map(place_of) }

table code_of(place: Place) -> u8 {
  :counter => '.'
  :left    => 'L'
  :right   => 'R'
}

table place_of(code: u8) -> Place {
  'L'  => :left
  'R'  => :right
  else => :counter
}
