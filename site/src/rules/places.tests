type Turn = add | delete(pick: u8) | undo(pick: u8)

test "however items come and go, those in the log stay in the order they were added" (
  turns: [Turn; 24],
) {
  var places = Places<Text>(), log: List<Text> = ["a", "b", "c"], gone = List<(Text, Place<Text>)>()
  for turn_number, turn in turns {
    match turn {
      :add => log.push("new {turn_number.zero_pad(2)}")
      :delete(pick) if not log.is_empty() => {
        at = Int(pick) % log.size
        id = log.remove(at)
        place = places.hold(id, log[..at])
        gone.push((id, place))
      }
      :undo(pick) if not gone.is_empty() => {
        (id, place) = gone.remove(Int(pick) % gone.size)
        places.release(place)
        log.insert(place.position_among(log), id)
      }
      else => {}
    }

    expect log == log.sorted()
  }
}
