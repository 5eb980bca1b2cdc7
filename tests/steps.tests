// Generated changes, which are made to a real specimen and to the plain model side by side.

import herbarium { NumberAttribute, Specimen, TextAttribute }
import ./plain { Model }

// Steps often have to name the same attribute, so some choose among the few beside the edges of the
// bitmap's words.
const edge_texts = [0, 1, 63, 64, 119]
const edge_numbers = [0, 7, 8, 71, 72, 79]

pub type Edge = Int where 0 <= it < 30

pub type Step =
  | set_text(TextAttribute, Text)
  | set_number(NumberAttribute, Int)
  | set_edge_text(Edge, Text)
  | set_edge_number(Edge, Int)
  | remove_edge_text(Edge)
  | remove_edge_number(Edge)

pub data Pair { specimen: Specimen, model: Model }

pub fn after(steps: [Step]) -> Pair {
  var pair = Pair { specimen: Specimen.new(), model: Model {} }
  for step in steps { pair.apply(step) }
  pair
}

pub fn Pair.apply(edit self, step: Step) {
  match step {
    :set_text(attribute, text) => {
      @specimen.set_text(attribute, text)
      @model.texts[attribute] = text
    }
    :set_number(attribute, number) => {
      @specimen.set_number(attribute, number)
      @model.numbers[attribute] = number
    }
    :set_edge_text(edge, text) => @apply(:set_text(text_at(edge), text))
    :set_edge_number(edge, number) => @apply(:set_number(number_at(edge), number))
    :remove_edge_text(edge) => {
      @specimen.remove_text(text_at(edge))
      _ = @model.texts.swap_remove(text_at(edge))
    }
    :remove_edge_number(edge) => {
      @specimen.remove_number(number_at(edge))
      _ = @model.numbers.swap_remove(number_at(edge))
    }
  }
}

fn text_at(edge: Edge) -> TextAttribute { TextAttribute.all[edge_texts[edge % edge_texts.size]] }

fn number_at(edge: Edge) -> NumberAttribute {
  NumberAttribute.all[edge_numbers[edge % edge_numbers.size]]
}
