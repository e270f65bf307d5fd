// Names a cluster as a museum's label would.
import ../minerals/catalog { Mineral }
import ../minerals/crystal { Crystal }

pub fn of(cluster: [Crystal]) -> Text { describe(cluster.map(each => each.habit.mineral)) }

fn describe(minerals: [Mineral]) -> Text {
  crystals = minerals.filter(mineral => mineral != :rock)
  if crystals.is_empty() {
    return if minerals.is_empty() { "A blank sheet" } else { "Bare rock" }
  }

  kinds = Mineral.all
    .filter(kind => crystals.has(kind))
    .sorted_by(kind => -crystals.count(mineral => mineral == kind))
  var words: Text = kinds[0].title
  for index in 1..kinds.size {
    joiner = if index == 1 { " with" } else if index == kinds.size - 1 { " and" } else { "," }
    words.add("{joiner} {kinds[index].name}")
  }

  if minerals.has(:rock) { words.add(" on rock") }
  "{words}, {crystals.size.with_noun("crystal", "crystals")}"
}

expect describe([]) == "A blank sheet"
expect describe([:rock, :rock]) == "Bare rock"
expect describe([:topaz]) == "Topaz, 1 crystal"
expect describe([:quartz, :rock, :pyrite, :pyrite]) == "Pyrite with quartz on rock, 3 crystals"

expect describe([:garnet, :topaz, :beryl, :quartz])
  == "Quartz with beryl, topaz and garnet, 4 crystals"
