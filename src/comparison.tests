import ./samples { dots, innings_of, match_of, standard_table }

// Each section in a few words, and the summary.
fn compared(all_innings: [Innings], all_matches: [Match]?) -> (List<Text>, Summary) {
  var sections = List<Text>()
  summary = compare(
    all_innings,
    all_matches,
    standard_table(),
    section => sections.push(match section {
      :innings(replay, maidens, award) =>
        "innings {replay.name}: {maidens.size} {award?.new_winner else "-"}"
      :player_of_the_match(name, change) => "match {name}: {change.new_winner}"
      :averages(changes) => "averages: {changes.size}"
    }),
  )

  (sections, summary)
}

test "the innings come first, then the matches and the averages, and each change is counted" {
  first: List<Text> = ["Zed,Ann,bye,2,,"] + dots(5)
  second: List<Text> = ["Ann,Yan,fair,4,,"]
  (sections, summary) = compared(innings_of(first, second), [match_of(first, second)])
  expect sections == ["innings 1: 1 Zed", "innings 2: 0 -", "match final: Zed", "averages: 2"]
  expect summary == Summary {
    innings: 2,
    deliveries: 7,
    maidens: 1,
    best_players: 1,
    players_of_the_match: 1,
    averages: Map.of(Measure.all, measure => (measure, if measure is :economy { 2 } else { 0 })),
  }
}

test "if nothing changed, only the innings have sections" {
  second: List<Text> = List.filled(6, "Ann,Yan,fair,0,,")
  (sections, summary) = compared(innings_of(dots(6), second), [match_of(dots(6), second)])
  expect sections == ["innings 1: 0 -", "innings 2: 0 -"]
  expect summary.players_of_the_match == 0
}

test "players of the match are counted only if there's a file of matches, even an empty one" {
  expect compared([], none).1.players_of_the_match is none
  expect compared([], List<Match>()).1.players_of_the_match == 0
}
