import ../game/fixture { Fixture, Waller }
import ../game/rounds { Round }
import ../game/substitution { Change }
import ../replay/footage { Footage }
import ../viewer { futures, named, own_wall, rematches, stones_seen }
import ./real_match { RealMatch }

const faint_praise = "Better, but there's still stone on the grass. You could try another."
const scolding = "You've made it worse. Take it back, before anybody sees."

fn script_of(coverage: Coverage) -> List<Exchange> {
  script(coverage, Reel(tumble_years(coverage.feeds())))
}

fn said_at(exchanges: [Exchange], tick: Int) -> Text {
  exchanges.filter(said => said.tick == tick).map(said => "{said.call} {said.reply}").join("\n")
}

// What's said of the two futures at full time. John goes on to the real match, which is left out.
fn verdict_on(waller: Waller, name: Str, change: Change, round: Round = :final) -> Text {
  (real, made) = (RealMatch(Fixture(round.seed)), futures(round, waller, name, change))
  said = said_at(script_of(Coverage(real, made)), full_time)
  verdict = " {judge(real, made.yours).announcement()}"
  expect said.contains(verdict)
  said.replace(verdict, "")
}

test "a substitution that makes no difference is a draw" {
  expect verdict_on(:morag, "Tuff Summerbee", :flip)
    == "A hundred years, and it's a draw. Not a millimetre in it."
}

test "a substitution that brings down a sound wall, or more of a bad one, has made it worse" {
  expect verdict_on(:morag, "Dusty Keith", :flip)
    == "It's all over! Morag's wall wins, by 0 stone-years lost to 604. {scolding}"
  expect verdict_on(:derek, "Tor André", :flip)
    == "It's all over! Derek's wall wins, by 779 stone-years lost to 1,234. {scolding}"
}

test "a substitution that saves every stone is the finest" {
  expect verdict_on(:derek, "Pebblé", :wedge)
    == "It's all over! Your wall wins, by 0 stone-years lost to 779."
      + " Not one stone lost. That's the finest substitution I've ever seen."
}

test "when neither future loses a stone, it goes to belly difference either way" {
  shrug = "It was never going to fall down anyway, John."
  expect verdict_on(:morag, "Honest Des", :flip)
    == "It's all over! Your wall wins, on belly difference, 105 mm to 108. {shrug}"
  expect verdict_on(:morag, "Old Keith", :flip)
    == "It's all over! Morag's wall wins, on belly difference, 108 mm to 132. {shrug}"
}

// The same, when a stone comes off the bench for one of Derek's.
fn verdict_on_swap(round: Round, spare: Str, name: Str) -> Text {
  verdict_on(:derek, name, :swap(named(spare, round)), round)
}

test "a substitution that puts the tumbles off is better" {
  expect verdict_on_swap(:semi_final, "Lucky Trevor", "Old Clive")
    == "It's all over! Your wall wins, by 261 stone-years lost to 825. {faint_praise}"
  expect verdict_on_swap(:semi_final, "Lucky Ron", "Silent Keith")
    == "It's all over! Your wall wins, by 550 stone-years lost to 825. {faint_praise}"
}

test "a substitution that opens the wall sooner has made it worse" {
  expect verdict_on_swap(:derby, "Silent Norman", "Gentle Nobby")
    == "It's all over! Derek's wall wins, by 390 stone-years lost to 885. {scolding}"
}

test "when the winner has less standing, the call says so, and why it wins" {
  why = "It has less left, with 74% standing to 75%, but its stones stayed up for longer."
  expect verdict_on_swap(:semi_final, "Paul Shoals", "Old Alf")
    == "It's all over! Your wall wins, by 492 stone-years lost to 825. {why} {faint_praise}"
  expect verdict_on(:derek, "Pumice Müller", :flip, :derby)
    == "It's all over! Derek's wall wins, by 390 stone-years lost to 835. {why} {scolding}"
}

test "level on stone-years and on what's standing, it goes to belly difference, or is a draw" {
  expect verdict_on(:derek, "Mossy Wilf", :flip, :semi_final)
    == "It's all over! Your wall wins, on belly difference, 121 mm to 130. {faint_praise}"
  expect verdict_on(:derek, "Pebblé", :flip, :semi_final)
    == "A hundred years, and it's a draw. Not a millimetre in it."
}

test "level on stone-years, the call gives what's standing before it gives the belly" {
  best = Figures {
    standing: 9,
    lost: 1,
    stone_years: 2,
    rejected: 0,
    wedges: 0,
    standing_kg: 0,
    belly_mm: 170,
  }

  expect margin(best, Figures { ..best, standing: 8, lost: 2, belly_mm: 20 })
    == "with 90% standing to 80%"
}

// Each year, a wall is charged for all the stones that it's short of.
fn years_missed(feed: Footage) -> Int {
  walls = feed.future.century.walls
  walls.sum(wall => walls[0].stone_count() - wall.stone_count())
}

test "whatever the substitution, the wall that stood longer gets the win and the praise" {
  set_time_limit(120s)
  (game, waller) = (Fixture(each(Round.all).seed), each(Waller.all))
  (real, original) = (RealMatch(game), own_wall(game, waller))
  for made in rematches(game, waller) {
    said = said_at(script_of(Coverage(real, made)), full_time)
    (before, after) = (years_missed(original), years_missed(made.yours))
    if before == after { continue }

    expect said.contains("Your wall wins") == (after < before)
    expect said.contains("{waller.first_name}'s wall wins") == (after > before)
    expect (said.contains("Better") or said.contains("finest")) == (after < before)
    expect said.contains("made it worse") == (after > before)
  }
}

test "the counts at tea, at tools down and at each tumble are the walls' own" {
  game = Fixture(each(Round.all).seed)
  (exchanges, both) = (script_of(Coverage(RealMatch(game), none)), [game.home, game.away])
  by_tea = both.map(future => future.turns.filter(turn => turn.ends <= clock.tea))
  rejected = by_tea.map(turns => turns.flat_map(turn => turn.rejected).size)
  for turns in by_tea {
    expect said_at(exchanges, clock.tea + 60)
      .contains("with {turns.size} stones in each wall. It's {rejected[0]}–{rejected[1]} on")
  }

  expect said_at(exchanges, clock.tools_down).contains(
    "Morag's wall has {game.home.turns.size} stones. Derek's wall has {game.away.turns.size}."
  )
  for future in both {
    for year in 1..=100 {
      lost = future.century.tumbles
        .filter(tumble => tumble.year == year)
        .flat_map(tumble => tumble.falls).size
      (said, has_lost) =
        (said_at(exchanges, tumble_ends(year)), "{future.waller.first_name}'s wall has lost")
      expect if lost == 0 {
        not said.contains(has_lost)
      } else {
        said.contains("{has_lost} {lost} stone")
      }
    }
  }
}

// Compares John's words with both pictures, before, during and after each tumble.
fn expect_calls_in_step(coverage: Coverage, titles: [Str]) {
  (exchanges, feeds) = (script_of(coverage), coverage.feeds())
  expect exchanges[0].tick == 0
  for year in tumble_years(feeds) {
    (starts, ends) = (tumble_starts(year), tumble_ends(year))
    for tick in [starts, starts + 1, starts + 100, ends - 1, ends, ends + 60] {
      call = exchanges.last_where(said => said.tick <= tick)?.call else panic("he starts at once")
      is_in_air = feeds.any(feed => stones_seen(feed, tick, [:air]) > 0)
      if is_in_air {
        expect not call.contains("on the pitch") and not call.contains("lost")
      }

      for side, feed in feeds {
        expect call.contains("{titles[side]} is going!") == (stones_seen(feed, tick, [:air]) > 0)
        if tick == starts { continue }

        landed = stones_seen(feed, tick, [:grass]) - stones_seen(feed, starts, [:grass])
        expect call.contains("{titles[side]} has lost") == (landed > 0)
        expect call.contains("{titles[side]} has lost {landed.with_noun("stone")}!") == (landed > 0)
      }
    }
  }
}

test "a wall is called going while its stones are in the air, and the toll is those that have landed" {
  set_time_limit(120s)
  game = Fixture(each(Round.all).seed)
  real = RealMatch(game)
  expect_calls_in_step(Coverage(real, none), ["Morag's wall", "Derek's wall"])
  for waller in Waller.all {
    for made in rematches(game, waller) {
      expect_calls_in_step(Coverage(real, made), ["{waller.first_name}'s wall", "Your wall"])
    }
  }
}
