import ./gran
import ./levels { levels }
import ./picking { walks_home }
import ./puzzle { deal, numbered }

test "doing as Gran says fills the basket for sure, with afternoons to spare" {
  set_time_limit(120s)
  level = levels[each(0..levels.size)]
  var game = Game(level, deal(level, each(1, 2)))
  for _ in 0..game.puzzle.par {
    game.watch(gran.suggest(level.village, game.notebook) else panic("Gran is stuck"))
  }

  expect game.diary.size <= level.afternoons - 3
  sure = walks_home(level).first_where(walk => walk.is_sure(level, game.notebook.hidings))
  game.pick(sure else panic("no walk is sure"))
  expect game.picking is some(picking) and picking.was_sure and picking.handfuls >= level.basket
  expect not game.can_watch()
}

test "there's no puzzle beyond the last hiding" { expect numbered(levels[0], 72) is none }

test "a chance is rounded to the nearest percent, but never to a certainty" {
  findings = Findings { limits: [], hidings_left: 1000, with_berries: [0, 1, 224, 226, 999, 1000] }
  expect List.filled_by(6, lane => findings.percent_chance(lane)) == [0, 1, 22, 23, 99, 100]
}
