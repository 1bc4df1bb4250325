import json
import ./shapes { spot_at }

test "every voyage is still there once the locker has been saved and read" (
  numbers: List<VoyageNumber>,
) {
  var locker = Locker()
  for number in numbers { locker.keep(after_a_look(number)) }
  loaded = json.decode<Locker>(json.encode(locker))
  expect numbers.all(number => loaded.find(number) == after_a_look(number))
}

fn after_a_look(number: VoyageNumber) -> Voyage {
  var voyage = Voyage(number)
  expect voyage.look(spot_at(90))
  voyage
}
