type Turn = add | delete(pick: u8) | undo(pick: u8)

test "however items come and go, those in the log stay in the order they were added" (
  turns: [Turn; 24],
) {
  var places = Places(), log: List<Text> = ["a", "b", "c"], gone = List<(Text, Set<Text>)>()
  for turn_number, turn in turns {
    match turn {
      :add => log.push("new {turn_number.zero_pad(2)}")
      :delete(pick) if not log.is_empty() => {
        at = Int(pick) % log.size
        id = log.remove(at)
        earlier = places.hold(id, log[..at])
        gone.push((id, earlier))
      }
      :undo(pick) if not gone.is_empty() => {
        (id, earlier) = gone.remove(Int(pick) % gone.size)
        places.release(id)
        log.insert(log.count(other => earlier.has(other)), id)
      }
      else => {}
    }

    expect log == log.sorted()
  }
}
