// Washes whose logs have several rows in a second.
import ./reading { Reading }
import ./report { Report }
import ./samples {
  Spell, acid, by_the_book, cold_water, detergent, hot_water, parlor, pumped, spell, still,
  warm_water, wash_of, with_drains,
}
import ./wash { Wash }

// Logs these rows in each of the next seconds.
fn Wash.add_each_second(edit self, rows: [Reading], seconds: Size) {
  first = @timeline.span()
  for at in first..first + seconds {
    for row in rows {
      @add(at, row) catch _ { panic("time went back") }
    }
  }
}

fn Wash.add_spells(edit self, spells: [Spell]) {
  for one in spells {
    @add_each_second([one.reading else panic("it's a gap")], one.seconds)
  }
}

fn Wash.stages(self) -> List<Size?> { @timeline.seconds.map(second => second.stage) }

test "a wash out of its turn fails, whichever row of each second shows it" {
  stray = each(acid, pumped(40.0, 2.5))
  other = each(
    still,
    warm_water,
    Reading { ..stray, flow: none },
    Reading { ..warm_water, flow: none },
    Reading { ..stray, conductivity: none },
  )
  seconds = each(14, 15)
  var done = wash_of(with_drains(by_the_book[..1]))
  done.add_each_second(each([other, stray], [stray, other]), seconds)
  done.add_spells([spell(still, 20)] + with_drains(by_the_book[1..]))
  shown = Report.of(done)
  expect shown.verdict == if seconds == 15 { :failed } else { :passed }
  expect (shown.bars[1].status == :out_of_order(3)) == (seconds == 15)
}

test "a rinse whose last seconds were spoiled by a later row can resume after a pause" {
  var done = wash_of(with_drains(by_the_book[..2]) + [spell(cold_water, 40)])
  done.add_each_second([cold_water, Reading { ..cold_water, flow: 50.0 }], 5)
  done.add_spells([spell(still, 20), spell(cold_water, 15)])
  done.add_spells(by_the_book[3..])
  expect Report.of(done).verdict is :passed
}

test "ten rows a second earn one second, and one vote" {
  var done = Wash.new(parlor())
  done.add_each_second([warm_water; 10], 14)
  expect done.activity() == :recognizing(0)
  done.add_each_second([warm_water; 10], 1)
  expect done.activity() == :running(0) and Report.of(done).bars[0].earned == 15
}

test "a stage isn't called unseen when each second has a complete row" {
  var done = Wash.new(parlor())
  done.add_each_second([Reading { ..warm_water, flow: none }, warm_water], 300)
  expect Report.of(done, is_called_over: true).causes.last()?.explanation.starts_with("skipped")
    == true
}

// From the row that has the least say to those that have the most.
const ranks: List<List<Reading>> = [
  [Reading { ..warm_water, flow: none }],
  [Reading { ..acid, conductivity: none }],
  [warm_water, cold_water, hot_water],
  [pumped(70.0, 8.0), pumped(40.0, 2.5), pumped(15.0, 4.5)],
  [detergent, acid],
]

// Some seconds of a row, with a row that has less say ahead of it, and one behind it.
data Crowd { rank: u8, choice: u8, ahead: u8?, behind: u8?, seconds: u8, drains: Bool }

test "a second is recognized as if it had only its most telling row" (crowds: List<Crowd>) {
  // No bar ever fills, since the other rows would keep their second from counting toward it.
  var endless = Recipe { ..parlor(), settle_seconds: 3, drain_seconds: 2 }
  for edit stage in endless.stages { stage.seconds = 10_000 }

  var crowded = Wash.new(endless), plain = Wash.new(endless)
  for crowd in crowds {
    rank = 1 + crowd.rank % 4
    main = ranks[rank][crowd.choice % ranks[rank].size]
    var rows: List<Reading> = [main]
    if crowd.ahead is some(pick) { rows.insert(0, ranks[pick % rank][0]) }
    if crowd.behind is some(pick) { rows.push(ranks[pick % (rank + 1)][0]) }
    crowded.add_each_second(rows, crowd.seconds % 8)
    plain.add_each_second([main], crowd.seconds % 8)
    if crowd.drains {
      crowded.add_each_second([ranks[0][0], still], 2)
      plain.add_each_second([still], 2)
    }

    expect crowded.stages() == plain.stages() and crowded.activity() == plain.activity()
  }
}
