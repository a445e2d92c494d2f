// Answers, hints and tellings, checked against a plain model.
import random
import server/scenarios
import ../barn { Barn, Spot }
import ../main { transcript, with_barn }
import ../stock { Pair }
import ./expected { one_more, pardon, ready, tally, try_hint }
import ./moves { Move, random_move, scatter_hints }
import ./page { check_page }

// A plain model of the rules for answering and telling, which knows only what's on the page.
type Player { page: Text = "", words: List<Text> = [], told: List<Text> = [] }

fn Player.has_seen(self, blank: Pair) -> Bool { @page.contains("  {blank.call}\n") }

fn Player.can_tell(self, spot: Spot) -> Bool {
  spot.thing.blanks.count(blank => @words.has(blank.echo)) >= 2 and not @told.has(spot.thing.name)
}

fn Player.check_telling(edit self, choice: Spot?, reply: Str) {
  if choice is some(spot) and @can_tell(spot) {
    expect reply.starts_with("\nYou tell her about the {spot.thing.name}\n")
    @told.push(spot.thing.name)
  } else {
    expect reply == "You have nothing to tell her.\n"
  }
}

fn Player.hint_about(self, spot: Spot) -> Text {
  name = spot.thing.name
  seen = spot.thing.blanks.filter(blank => @has_seen(blank))
  var clues = ""
  for blank in seen.sorted_by(each => @page.cut_text(each.call).0.size) {
    if @words.has(blank.echo) { continue }
    clues.add("  {blank.call}  {blank.echo[..1]}{"_".repeat(blank.echo.size - 2)}.\n")
  }

  reply = if clues == "" {
    "No blank is waiting at the {name}.\n"
  } else {
    "\nThe {name}:\n{clues}"
  }

  has_more = 0 < seen.size < spot.thing.blanks.size and not @told.has(name)
  if has_more { "{reply}(Face the {name} for a new blank.)\n" } else { reply }
}

fn Player.check(edit self, move: Move, reply: Str, barn: Barn) {
  waiting = barn.spots
    .flat_map(spot => spot.thing.blanks)
    .filter(blank => @has_seen(blank) and not @words.has(blank.echo))
  match move {
    :face(spot) => expect reply.contains(" isn't there.\n") == @told.has(spot.thing.name)
    :answer(spot, blank) if @has_seen(blank) => {
      @words.push(blank.echo)
      word = blank.echo.trim_suffix(".")
      expect reply.trim()
        == if @told.has(spot.thing.name) {
          "\"{word}.\" You heard it too."
        } else if @can_tell(spot) {
          ready(word, spot.thing.name)
        } else {
          one_more(word)
        }
    }
    :answer(_, _) => expect reply.trim() == if waiting.is_empty() { pardon } else { try_hint }
    :tell(spot) => @check_telling(spot, reply)
    :tell_alone => {
      owners = @words.flat_map(word => {
        barn.spots.filter(spot => spot.thing.blanks.any(blank => blank.echo == word))
      })

      @check_telling(owners.filter(spot => @can_tell(spot)).last(), reply)
    }
    :hint => {
      expect reply.count("_.\n") == waiting.size
      expect waiting.all(blank => reply.contains("\n  {blank.call}  {blank.echo[..1]}_"))
    }
    :hint_about(spot) => expect reply == @hint_about(spot)
  }

  @page.add(reply)
}

test "answers, hints and tellings in any order get the replies that a plain model gives"
    with scenarios {
  with_barn(() => {
    var told = Set<Text>()
    for seed in 0..30 {
      barn = Barn(seed)
      var rng = random.new(seed), player = Player {}
      var moves = List.filled_by(60, _ => random_move(edit rng, barn))
      scatter_hints(edit moves, edit rng, barn)
      page = transcript("-q -s {seed}", moves.map(move => "{move.1}\n").join(""))
      check_page(page, barn)

      turns = page.split_text("\nIt's ")[1..]
      expect turns.size == moves.size + 1
      for index, (move, _) in moves { player.check(move, turns[index].cut('\n').1 else "", barn) }

      shown = barn.spots.sum(spot => spot.thing.blanks.count(blank => player.has_seen(blank)))
      expect page.contains(tally(Set.of(player.words).size, shown, player.told.size))
      expect page.ends_with("  You.\n") == (player.told.size == 3)
      told.extend(player.told)
    }

    expect told.size == 13
  })
}
