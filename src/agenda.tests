type Second = Int where 0 <= it <= 200
type Length = Int where 1 <= it <= 150

test "an agenda agrees with a look at every time" (length: Length, edits: List<(Second, Second)>) {
  var agenda = Agenda(List.filled_by(length, at => (at * 37 % 200) * 1s))
  for (place, second) in edits {
    agenda.set(place % length, second * 1s)
    expect agenda.earliest() == agenda.times.min()
    expect agenda.due_by(second * 1s)
      == List.filled_by(length, at => at).filter(at => agenda.times[at] <= second * 1s)
  }
}
