import ../mine/foreman { Foreman }
import ../mine/works { Works }
import ../rules/geology { layer_count }
import ../rules/trials { azurite }
import ../samples { usual_works }

test "every reading up to the richest rock's is written with its own digits" {
  for hundredths in 0..=360 {
    expect reading_text(hundredths) == "{(F64(hundredths) / 100.0).to_fixed(2)}%"
  }

  expect reading_text(Report.of(Mine(Works()), Foreman()).bin_reading) == "none"
}

test "the closing message has the score, and how long the mine took" {
  var mine = Mine(usual_works(piles: [azurite(1000)], is_dug_out: true))
  mine.age = 1795.0
  for _ in 0..400 { mine.step(0.05) }
  message = hint(mine, none, :whole_mine, false)
  expect message.contains("It took 30 min 5 s,") and message.contains("Your score is 40%.")
}

test "a shovel that's moved to a layer gets the message that a new one would get there" {
  var works = foreman.going_concern()
  expect works.roads.open(Ramp.along(works.stock.pit, 5, 0, 12))
  for sector in 0..48 { works.stock.dig(0, 5, sector, 2200) }

  var messages = Set<Text?>()
  for mine in [Mine(works), Mine(usual_works(is_dug_out: true))] {
    for level in 0..layer_count {
      expect news_of(mine, :moved(level)) == news_of(mine, :placed(level))
      messages.add(news_of(mine, :moved(level)))
    }
  }

  // Each layer can be dug out, and the others are for no ramp, no bare rock and nothing amiss.
  expect messages.size == layer_count + 3
}
