// The laws are ordinary functions too, so these run them on the compiled code.

test "every attribute reads back as it was last set" (changes: List<Change>) {
  for change in changes {
    match change {
      :set_text(attribute, _) | :remove_text(attribute) => {
        expect text_reads_back(changes, attribute)
      }
      :set_number(attribute, _) | :remove_number(attribute) => {
        expect number_reads_back(changes, attribute)
      }
      :clear => {}
    }
  }
}
