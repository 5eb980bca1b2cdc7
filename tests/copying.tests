// A copy of a specimen is a specimen of its own.

import ./samples { linnaea, poa }

test "a copy and its original don't change each other" {
  var original = linnaea()
  var twin = copy original
  original.clear()
  original.set_text(:scientific_name, "Poa annua")
  expect twin.encode().size == 62 and twin.encode() == linnaea().encode()

  twin.remove_text(:collector)
  expect twin.encode().size == 46
  expect original.encode().size == 36 and original.encode() == poa().encode()
}
