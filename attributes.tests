import codec
import sha256

test "each of the 200 attributes has a bit of its own" {
  bits = TextAttribute.all.map(text => Int(text.bit()))
    + NumberAttribute.all.map(number => Int(number.bit()))
  expect bits == List.filled_by(200, bit => bit)
}

// If this fails, saved records may have changed their meaning. Only a new spelling of the same
// attribute is a reason to update the hash.
test "the attributes keep their order" {
  names = TextAttribute.all.map(text => text.name) + NumberAttribute.all.map(number => number.name)
  expect codec.hex(sha256.sha256(names.join(" ")))
    == "96682c3b2bbab7358f322ee82b89c8a25b930e9c3473c493f38afb5b5ba00523"
}
